// The cables on the ground, which never form a loop.
//
// With no loops, each cable parts its posts into two sides that only it connects. Every cable
// remembers its far side, so asking what lies beyond it takes no search, and proving that there's
// no loop takes no induction. walks.stet proves that these sides mean what they say.
import json { Json }
import ./gardens { Post, Walkway }

// A cable dims the lamps beyond it by its resistance, in millionths, for each watt and meter.
pub table Gauge | label: Str | resistance: u8 {
  thick         | "Thick"    | 1
  thin          | "Thin"     | 4
}

Gauge is Json

pub data Cable { walkway: Walkway, gauge: Gauge }

// Whether the walkway has one end in `side`, and the other out of it.
pub fn crosses(walkway: Walkway, side: [Post]) -> Bool {
  side.has(walkway.from) != side.has(walkway.to)
}

pub type Network {
  pub readonly generator: Post,
  pub readonly cables: List<Cable>,
  // There's one for each cable. It says nothing useful about posts on other islands.
  pub readonly far_sides: List<List<Post>>,
  // Posts that are joined by cable make up an island, and have the same number here.
  islands: List<Int>,
  next_island: Int,
}
  claim @far_sides.size == @cables.size and @islands.size == Post.all.size
  claim every island in @islands { island < @next_island }
  // Each cable is the only one that crosses into its far side, so it can't be part of a loop.
  claim every i in 0..@cables.size {
    every j in 0..@cables.size { crosses(@cables[j].walkway, @far_sides[i]) == (i == j) }
  }
  claim every side in @far_sides { not side.has(@generator) }
  claim every cable in @cables {
    @islands[Int(cable.walkway.from)] == @islands[Int(cable.walkway.to)]
  }
  // An island is all in one piece: it can't be divided without dividing a cable.
  claim every side: List<Post> {
    if is_sealed(side, @cables) { has_whole_islands(side, @islands) }
  }

// No cable leads into or out of `side`.
pub spec fn is_sealed(side: [Post], cables: [Cable]) -> Bool {
  every cable in cables { not crosses(cable.walkway, side) }
}

spec fn has_whole_islands(side: [Post], islands: [Int]) -> Bool {
  every a: Post {
    every b: Post {
      if islands.get(Int(a)) == islands.get(Int(b)) { side.has(a) == side.has(b) }
    }
  }
}

pub fn Network.new(generator: Post) -> Network {
  claim result.generator == generator and result.cables.is_empty()

  islands = List.filled_by(Post.all.size, i => i)
  Network { generator, cables: [], far_sides: [], islands, next_island: Post.all.size }
}

pub fn Network.are_joined(self, a: Post, b: Post) -> Bool { @islands[Int(a)] == @islands[Int(b)] }

pub fn Network.is_powered(self, post: Post) -> Bool { @are_joined(@generator, post) }

// Whether the post gets its power through the cable at `index`.
pub fn Network.feeds(self, index: Int, post: Post) -> Bool {
  require 0 <= index < @cables.size

  @is_powered(post) and @far_sides[index].has(post)
}

pub fn Network.index_of(self, walkway: Walkway) -> Int? {
  @cables.find_where(cable => cable.walkway == walkway)
}

// The cables that already join the walkway's ends, and so would make a loop with it.
pub fn Network.way_round(self, walkway: Walkway) -> List<Walkway> {
  claim every other: Walkway {
    result.has(other)
      == any i, cable in @cables { cable.walkway == other and crosses(walkway, @far_sides[i]) }
  }

  var way = List<Walkway>()
  for i, cable in @cables {
    if crosses(walkway, @far_sides[i]) { way.push(cable.walkway) }
  }

  way
}

pub fn Network.add(edit self, cable: Cable) {
  require not @are_joined(cable.walkway.from, cable.walkway.to)
  claim @cables == old @cables + [cable] and @generator == old @generator

  (from, to) = (cable.walkway.from, cable.walkway.to)
  (near, far) = if @is_powered(to) { (to, from) } else { (from, to) }
  (near_island, far_island) = (@islands[Int(near)], @islands[Int(far)])
  branch = Post.all.filter(post => @islands[Int(post)] == far_island)

  prove every post: Post { branch.has(post) == (@islands[Int(post)] == far_island) }
  prove every other in @cables { not crosses(other.walkway, branch) }

  @far_sides = @far_sides.map(side => clear_of(cable.walkway, side, branch))
  @islands = @islands.map(island => if island == far_island { near_island } else { island })
  @far_sides.push(branch)
  @cables.push(cable)
}

// What was beyond the cable stays on the ground, as an island with no power.
pub fn Network.remove(edit self, index: Int) {
  require 0 <= index < @cables.size
  claim @cables == (old @cables).without(index) and @generator == old @generator

  far_side = @far_sides.remove(index)
  cut = @cables.remove(index).walkway
  branch =
    Post.all.filter(post => @islands[Int(post)] == @islands[Int(cut.from)] and far_side.has(post))
  prove every post: Post {
    branch.has(post) == (old @are_joined(post, cut.from) and far_side.has(post))
  }

  prove crosses(cut, branch) and is_sealed(branch, @cables)

  @islands = Post.all.map(post => if branch.has(post) { @next_island } else { @islands[Int(post)] })
  @next_island += 1

  // If a side could divide one of the two new islands without dividing a cable, then moving the
  // branch to clear the cut would give a side that divided the old island in the same way.
  prove is_split_by(branch, old @islands, @islands)
  prove every side: List<Post> {
    if is_sealed(side, @cables) { has_whole_islands(side, @islands) }
  } by {
    prove is_sealed(clear_of(cut, side, branch), old @cables)
    stays_whole(cut, side, branch, old @islands, @islands)
  }
}

spec fn is_split_by(branch: [Post], before: [Int], after: [Int]) -> Bool {
  every a: Post {
    every b: Post {
      if after.get(Int(a)) == after.get(Int(b)) {
        before.get(Int(a)) == before.get(Int(b)) and branch.has(a) == branch.has(b)
      }
    }
  }
}

proof fn stays_whole(cut: Walkway, side: [Post], branch: [Post], before: [Int], after: [Int]) {
  require is_split_by(branch, before, after)
  require has_whole_islands(clear_of(cut, side, branch), before)
  claim has_whole_islands(side, after)
}

pub fn Network.set_gauge(edit self, index: Int, gauge: Gauge) { @cables[index].gauge = gauge }

pub fn Network.with_gauge(self, index: Int, gauge: Gauge) -> Network {
  require 0 <= index < @cables.size

  var swapped = self
  swapped.set_gauge(index, gauge)
  swapped
}

// A new cable mustn't cross into another's far side. Where it would, its whole branch changes
// sides.
fn clear_of(walkway: Walkway, side: [Post], branch: [Post]) -> List<Post> {
  claim every post: Post {
    result.has(post) == (side.has(post) != (crosses(walkway, side) and branch.has(post)))
  }

  if crosses(walkway, side) {
    Post.all.filter(post => side.has(post) != branch.has(post))
  } else {
    side
  }
}
