// Proofs that a Network's bookkeeping agrees with what you'd find by walking along its cables.
import ./gardens { Post, Walkway }
import ./network { Network, is_sealed }

// A walk visits `posts` in turn, and `steps` has the index of the cable from each to the next.
spec fn is_walk(wires: Network, posts: [Post], steps: [Int]) -> Bool {
  posts.size == steps.size + 1 and every i in 0..steps.size {
    0 <= steps[i] < wires.cables.size
      and wires.cables[steps[i]].walkway.other_end(posts[i]) == posts[i + 1]
  }
}

// A walk ends on the other side of a cable just when it takes that cable an odd number of times.
proof fn counts_crossings(wires: Network, posts: [Post], steps: [Int], cable: Int) {
  require is_walk(wires, posts, steps) and 0 <= cable < wires.cables.size

  spec side = wires.far_sides[cable]
  claim (side.has(posts[0]) != side.has(posts[steps.size]))
    == (steps.count(step => step == cable) % 2 == 1)

  if steps.size > 0 { counts_crossings(wires, posts[1..], steps[1..], cable) }
}

// No walk comes back to where it began unless it retraces its cables.
pub proof fn has_no_loop(wires: Network, posts: [Post], steps: [Int], cable: Int) {
  require is_walk(wires, posts, steps) and 0 <= cable < wires.cables.size
  require steps.count(step => step == cable) == 1
  claim posts[0] != posts[steps.size]

  counts_crossings(wires, posts, steps, cable)
}

// A cable feeds a post just when it's on the direct way there from the generator.
pub proof fn feeds_what_is_beyond(wires: Network, posts: [Post], steps: [Int], cable: Int) {
  require is_walk(wires, posts, steps) and 0 <= cable < wires.cables.size
  require posts[0] == wires.generator and steps.count(step => step == cable) <= 1
  claim wires.feeds(cable, posts[steps.size]) == steps.has(cable)

  joins_its_ends(wires, posts, steps)
  counts_crossings(wires, posts, steps, cable)
}

// No cable feeds a post that's cut off from the generator.
pub proof fn feeds_no_island(wires: Network, cable: Int, post: Post) {
  require 0 <= cable < wires.cables.size and not wires.are_joined(wires.generator, post)
  claim not wires.feeds(cable, post)
}

// A cable that's cut off from the generator feeds no post.
pub proof fn island_feeds_nothing(wires: Network, cable: Int, post: Post) {
  require 0 <= cable < wires.cables.size
  require not wires.are_joined(wires.generator, wires.cables[cable].walkway.from)
  claim not wires.feeds(cable, post)

  // No cable would lead from the generator to the posts that it fed.
  spec fed = Post.all.filter(other => wires.feeds(cable, other))
  prove every other: Post { fed.has(other) == wires.feeds(cable, other) }
  prove is_sealed(fed, wires.cables)
}

// The way round a walkway has just the cables of the direct way between its ends.
pub proof fn finds_the_way_round(
  wires: Network,
  posts: [Post],
  steps: [Int],
  cable: Int,
  gap: Walkway,
) {
  require is_walk(wires, posts, steps) and 0 <= cable < wires.cables.size
  require posts[0] == gap.from and posts[steps.size] == gap.to
  require steps.count(step => step == cable) <= 1
  claim wires.way_round(gap).has(wires.cables[cable].walkway) == steps.has(cable)

  counts_crossings(wires, posts, steps, cable)
}

// Posts count as joined if there's a walk between them.
pub proof fn joins_its_ends(wires: Network, posts: [Post], steps: [Int]) {
  require is_walk(wires, posts, steps)
  claim wires.are_joined(posts[0], posts[steps.size])

  if steps.size > 0 { joins_its_ends(wires, posts[1..], steps[1..]) }
}

// Posts don't count as joined if you can draw a line between them that no cable crosses.
pub proof fn joins_nothing_else(wires: Network, side: List<Post>, a: Post, b: Post) {
  require is_sealed(side, wires.cables) and side.has(a) and not side.has(b)
  claim not wires.are_joined(a, b)
}

// A Network's bookkeeping depends on what was laid and wound in along the way. These two show that
// its answers don't.
pub proof fn powers_alike(a: Network, b: Network, post: Post) {
  require a.cables == b.cables and a.generator == b.generator
  claim if b.is_powered(post) { a.is_powered(post) }

  spec powered = Post.all.filter(other => a.is_powered(other))
  prove every other: Post { powered.has(other) == a.is_powered(other) }
  prove is_sealed(powered, b.cables)
}

pub proof fn feeds_alike(a: Network, b: Network, cable: Int, post: Post) {
  require a.cables == b.cables and a.generator == b.generator and 0 <= cable < a.cables.size
  claim a.feeds(cable, post) == b.feeds(cable, post)

  powers_alike(a, b, post)
  powers_alike(b, a, post)

  // No cable leads from the generator to a post that the two put on different sides.
  spec disputed =
    Post.all.filter(other => a.far_sides[cable].has(other) != b.far_sides[cable].has(other))
  prove every other: Post {
    disputed.has(other) == (a.far_sides[cable].has(other) != b.far_sides[cable].has(other))
  }

  prove is_sealed(disputed, a.cables)
}
