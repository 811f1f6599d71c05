// Turns presses, moves and releases into strokes. A stroke can be dragged, or made by clicking its
// two ends, or by clicking a single walkway.
import ./gardens { Post, Walkway, walkways_along }
import ./geometry { Point }
import ./night { Night, Obstacle }
import ./routes { shortest_route }

// How near the pointer has to be. A drag gets more leeway, since people cut corners.
const post_reach = 36.0
const dragging_post_reach = 52.0
const walkway_reach = 22.0
const stall_reach = 62.0

// The corners of a stall's picture stick out of that circle. A square that goes this far each way
// holds all of the picture, whichever way up the map is.
const picture_reach = 55.0

pub type Target = post(Post) | stall(Post) | walkway(Walkway) | lawn

fn Target.to_post(self) -> Post? {
  match self {
    :post(post) | :stall(post) => post
    else => none
  }
}

pub type Gesture =
  | idle
  | on_walkway(Walkway)
  // The pointer is down, and hasn't yet reached a second post.
  | on_post(post: Post, anchor: Post?)
  // `aim` is the post of a stall that the pointer is over, and may only be passing.
  | dragging(trail: List<Post>, aim: Post?)
  // One end has been clicked.
  | anchored(anchor: Post, aim: Post?)

pub fn Gesture.target_at(self, tonight: Night, point: Point) -> Target {
  reach = if self is :dragging(_, _) { dragging_post_reach } else { post_reach }
  for post in tonight.open_posts() {
    if post.point().distance_to(point) < reach { return :post(post) }
  }

  for walkway in tonight.open_walkways() {
    if walkway.distance_to(point) < walkway_reach { return :walkway(walkway) }
  }

  for stall in tonight.market.stalls {
    offset = point.minus(stall.point())
    is_on_picture = max(offset.x.abs(), offset.y.abs()) < picture_reach
    if is_on_picture or stall.point().distance_to(point) < stall_reach { return :stall(stall.post) }
  }

  :lawn
}

// What has closed the walkway at this point. A drag's extra leeway doesn't count here, since it
// would cover nearly all of a short walkway.
pub fn obstacle_at(tonight: Night, point: Point) -> Obstacle? {
  closure = try tonight.closure
  if Gesture.idle.target_at(tonight, point) is :post(_) | :walkway(_) { return none }
  is_on_closure = closure.walkways.any(walkway => walkway.distance_to(point) < walkway_reach)
  if is_on_closure { closure.obstacle } else { none }
}

pub fn Gesture.pressed(self, target: Target) -> Gesture {
  match target {
    :post(post) | :stall(post) =>
      :on_post(post, if self is :anchored(anchor, _) { anchor } else { none })
    :walkway(walkway) => :on_walkway(walkway)
    :lawn => :idle
  }
}

pub fn Gesture.moved(self, open: [Walkway], target: Target) -> Gesture {
  match self {
    :anchored(anchor, _) => :anchored(anchor, target.to_post())
    :dragging(trail, _) => dragged(open, trail, target)
    :on_post(post, _) if target.to_post() is some(next) and next != post =>
      dragged(open, [post], target)
    :on_walkway(walkway) if target is :post(next) => {
      ends = [walkway.from, walkway.to].sorted_by(end => -end.point().distance_to(next.point()))
      dragged(open, ends, target)
    }
    else => self
  }
}

// What's left once the pointer is let go. The stroke is then either finished, or only anchored.
pub fn Gesture.released(self) -> Gesture {
  if self is :on_post(post, none) { :anchored(post, none) } else { :idle }
}

pub fn Gesture.stroke(self, open: [Walkway]) -> List<Walkway> { walkways_along(@posts(open)) }

pub fn Gesture.posts(self, open: [Walkway]) -> List<Post> {
  match self {
    :idle => []
    :on_walkway(walkway) => [walkway.from, walkway.to]
    :on_post(post, anchor) => extended(open, [anchor else post], post)
    :dragging(trail, aim) => extended(open, trail, aim)
    :anchored(anchor, aim) => extended(open, [anchor], aim)
  }
}

fn dragged(open: [Walkway], trail: [Post], target: Target) -> Gesture {
  if target is :post(post) { return :dragging(extended(open, trail, post), none) }
  :dragging(trail, target.to_post())
}

// Goes on to `goal` by the shortest route. Where that doubles back, the trail gets shorter.
fn extended(open: [Walkway], take trail: List<Post>, goal: Post?) -> List<Post> {
  end = goal else return trail
  route = shortest_route(open, trail[trail.size - 1], end) else return trail
  for post in route[1..] {
    if trail.get(trail.size - 2) == post { _ = trail.pop() } else { trail.push(post) }
  }

  trail
}

// Where an arrow key leads. It prefers a post that's straight ahead to a nearer one off to the
// side.
pub fn post_toward(posts: [Post], from: Post, direction: Point) -> Post {
  across = Point { x: direction.y, y: direction.x }
  ahead = posts.filter_map(post => {
    step = post.point().minus(from.point())
    (forward, sideways) = (step.dot(direction), step.dot(across).abs())
    if forward * 2.0 > sideways { (post, forward + sideways * 1.5) } else { none }
  })

  ahead.min_by(choice => choice.1)?.0 else from
}
