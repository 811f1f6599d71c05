// The seafront gardens: the posts that cable is strung between, and the walkways that it follows.
import json { Json }
import ./geometry { Point }

pub const width = 1120.0
pub const height = 616.0

const units_per_meter = 10.0

// Row a is on the sea wall, and row d is by the fort. West and east are beside the fountain.
pub table Post | x: F64 | y: F64 {
  a1           | 62.0   | 72.0
  a2           | 202.0  | 50.0
  a3           | 346.0  | 40.0
  a4           | 490.0  | 36.0
  a5           | 632.0  | 36.0
  a6           | 776.0  | 40.0
  a7           | 920.0  | 50.0
  a8           | 1060.0 | 72.0
  b1           | 42.0   | 232.0
  b2           | 190.0  | 212.0
  b3           | 338.0  | 200.0
  b4           | 496.0  | 206.0
  b5           | 624.0  | 206.0
  b6           | 784.0  | 204.0
  b7           | 934.0  | 218.0
  b8           | 1080.0 | 238.0
  west         | 436.0  | 306.0
  east         | 684.0  | 306.0
  c1           | 44.0   | 402.0
  c2           | 194.0  | 388.0
  c3           | 336.0  | 408.0
  c4           | 496.0  | 406.0
  c5           | 624.0  | 406.0
  c6           | 788.0  | 410.0
  c7           | 932.0  | 388.0
  c8           | 1078.0 | 402.0
  d1           | 66.0   | 562.0
  d2           | 204.0  | 572.0
  d3           | 350.0  | 578.0
  d4           | 560.0  | 578.0
  d5           | 774.0  | 578.0
  d6           | 922.0  | 572.0
  d7           | 1058.0 | 560.0
}

Post is Json

pub fn Post.point(self) -> Point { Point { x: @x, y: @y } }

pub data Walkway { from: Post, to: Post, meters: u8 }

const avenues: List<List<Post>> = [
  [:a1, :a2, :a3, :a4, :a5, :a6, :a7, :a8],
  [:a1, :b1, :c1, :d1, :d2, :d3, :d4, :d5, :d6, :d7, :c8, :b8, :a8],
  [:b4, :b5, :east, :c5, :c4, :west, :b4],
  [:b1, :b2, :b3, :west, :c3, :c2, :c1],
  [:b8, :b7, :b6, :east, :c6, :c7, :c8],
  [:a2, :b2, :c2, :d2],
  [:a7, :b7, :c7, :d6],
  [:a3, :b3],
  [:a4, :b4],
  [:a5, :b5],
  [:a6, :b6],
  [:c3, :d3],
  [:c4, :d4, :c5],
  [:c6, :d5],
  [:d1, :c2],
  [:b6, :c7],
]

pub const walkways: List<Walkway> = avenues.flat_map(posts => {
  List.filled_by(posts.size - 1, i => measure(posts[i], posts[i + 1]))
})

fn measure(from: Post, to: Post) -> Walkway {
  meters = from.point().distance_to(to.point()) / units_per_meter
  Walkway { from, to, meters: u8(meters.round().to_int() else panic("posts are on the map")) }
}

pub fn Walkway.middle(self) -> Point { @from.point().toward(@to.point(), 0.5) }

pub fn Walkway.distance_to(self, point: Point) -> F64 {
  point.distance_to_segment(@from.point(), @to.point())
}

// Where the walkway leads from `post`, if that's one of its ends.
pub fn Walkway.other_end(self, post: Post) -> Post? {
  // walks.stet says what a walk is with this, so a step that it missed would escape those proofs.
  claim every next: Post {
    (result == next) == ((post, next) == (@from, @to) or (next, post) == (@from, @to))
  }

  if post == @from { @to } else if post == @to { @from } else { none }
}

pub fn walkway_between(a: Post, b: Post) -> Walkway? {
  walkways.first_where(walkway => walkway.other_end(a) == b)
}

// The walkways that lead from each of these posts to the next, which has to be its neighbor.
pub fn walkways_along(posts: [Post]) -> List<Walkway> {
  claim result.size == max(posts.size - 1, 0)
  claim every i in 0..result.size { result[i].other_end(posts[i]) == posts[i + 1] }

  List.filled_by(max(posts.size - 1, 0), i => {
    walkway_between(posts[i], posts[i + 1]) else panic("the posts aren't neighbors")
  })
}
