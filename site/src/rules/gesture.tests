import ./gardens { walkways }
import ./night { Day }
import ./week { night_of }

fn drag(start: Target, over: [Target]) -> Gesture {
  var gesture = Gesture.idle.pressed(start)
  for target in over { gesture = gesture.moved(walkways, target) }
  gesture
}

const anchored_at_a1 = Gesture.idle.pressed(:post(:a1)).released()

test "a quick drag fills in the posts that it skipped, and doubling back takes them out" {
  expect drag(:post(:a1), [:lawn, :post(:a4)]).posts(walkways) == [:a1, :a2, :a3, :a4]
  expect drag(:post(:a1), [:post(:a4), :post(:a2)]).posts(walkways) == [:a1, :a2]
}

test "a drag that goes all the way back leaves no stroke and no anchor" {
  gesture = drag(:post(:a1), [:post(:a2), :post(:a1)])
  expect gesture.stroke(walkways).is_empty() and gesture.released() == :idle
}

test "a drag reaches for a stall only while it's over it" {
  expect drag(:post(:a1), [:post(:a2), :stall(:b2)]).posts(walkways) == [:a1, :a2, :b2]
  expect drag(:post(:a1), [:post(:a2), :stall(:b2), :post(:a3)]).posts(walkways) == [:a1, :a2, :a3]
}

test "a drag that starts halfway along a walkway includes all of it" {
  walkway = Target.walkway(walkways_along([:a2, :a3])[0])
  expect drag(walkway, [:post(:a3), :post(:a4)]).posts(walkways) == [:a2, :a3, :a4]
  expect drag(walkway, [:post(:a1)]).posts(walkways) == [:a3, :a2, :a1]
}

test "a second click ends the stroke, unless it's on the anchor or a lawn" {
  expect anchored_at_a1.pressed(:stall(:a3)).posts(walkways) == [:a1, :a2, :a3]
  dropped = anchored_at_a1.pressed(each(Target.post(:a1), Target.lawn))
  expect dropped.stroke(walkways).is_empty() and dropped.released() == :idle
}

test "a new drag forgets a stray anchor" {
  gesture = anchored_at_a1.pressed(:post(:d1)).moved(walkways, :post(:d2))
  expect gesture.posts(walkways) == [:d1, :d2]
}

test "a post that's under the tide can't be pressed" {
  expect Gesture.idle.target_at(night_of(:monday), Post.a4.point()) == :post(:a4)
  expect Gesture.idle.target_at(night_of(:friday), Post.a4.point()) == :lawn
}

test "a post or a walkway keeps its reach over a stall's picture, and lawn is left beyond it" {
  (monday, friday) = (night_of(:monday), night_of(:friday))
  expect Gesture.idle.target_at(monday, Point { x: 646.0, y: 180.0 }) == :post(:b5)
  expect Gesture.idle.target_at(friday, Point { x: 360.0, y: 510.0 })
    == :walkway(walkways_along([:c3, :d3])[0])
  expect Gesture.idle.target_at(monday, Point { x: 752.0, y: 130.0 }) == :stall(:b5)
  expect Gesture.idle.target_at(monday, Point { x: 740.0, y: 188.0 }) == :lawn
}

test "an obstacle is found along each closed walkway, and on no open walkway or post" {
  tonight = night_of(each(Day.all))
  for walkway in walkways {
    expected = if tonight.is_open(walkway) { none } else { tonight.closure?.obstacle }
    for share in [0.33, 0.5, 0.67] {
      expect obstacle_at(tonight, walkway.from.point().toward(walkway.to.point(), share))
        == expected
    }
  }

  expect tonight.open_posts().all(post => obstacle_at(tonight, post.point()) is none)
}

// The keyboard presses a post by its point.
test "the point of each open post counts as that post, even in a drag" {
  tonight = night_of(each(Day.all))
  gesture = each(Gesture.idle, drag(:post(:a1), [:post(:a2)]))
  expect tonight.open_posts().all(post => gesture.target_at(tonight, post.point()) == :post(post))
}

type Motion = press | move | release

test "a stroke stays on open walkways, wherever the pointer goes" (
  day: Day,
  motions: List<(Motion, Post, i8, i8)>,
) {
  tonight = night_of(day)
  open = tonight.open_walkways()
  var gesture = Gesture.idle
  for (motion, post, x, y) in motions {
    target = gesture.target_at(tonight, post.point().plus(Point { x: F64(x), y: F64(y) }))
    gesture = match motion {
      :press => gesture.pressed(target)
      :move => gesture.moved(open, target)
      :release => gesture.released()
    }

    expect gesture.stroke(open).all(walkway => open.has(walkway))
  }
}

test "the arrow keys can reach every post" {
  tonight = night_of(each(Day.all))
  var reached: List<Post> = [tonight.generator], next = 0
  while next < reached.size {
    for (x, y) in [(1.0, 0.0), (-1.0, 0.0), (0.0, 1.0), (0.0, -1.0)] {
      post = post_toward(tonight.open_posts(), reached[next], Point { x, y })
      if not reached.has(post) { reached.push(post) }
    }

    next += 1
  }

  expect reached.size == tonight.open_posts().size
}
