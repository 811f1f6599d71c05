// The player's plan: a network, and the two reels that it's paid out from, a stroke at a time.
import ./gardens { Post, Walkway }
import ./lists { has_no_repeats }
import ./network { Cable, Gauge, Network, crosses }

part proofs/plan

// How many meters each reel holds when it's full.
pub data Reels { thick: u16, thin: u16 }

pub fn Reels.length(self, gauge: Gauge) -> Int {
  claim result == (if gauge == :thick { @thick } else { @thin })

  match gauge {
    :thick => @thick
    :thin => @thin
  }
}

pub type Refusal = closes_loop(ring: List<Walkway>) | runs_out(gauge: Gauge, missing_meters: Int)

pub type Tool = reel(Gauge) | winder

pub type Plan { pub readonly wires: Network, pub readonly reels: Reels }
  claim fits(@wires.cables, @reels)

// The claims measure cable with this, and the code with `meters_of`. Don't merge the two, or one
// slip would change both.
pub spec fn length_laid(cables: [Cable], gauge: Gauge) -> Int {
  cables.filter(cable => cable.gauge == gauge).sum(cable => Int(cable.walkway.meters))
}

pub spec fn fits(cables: [Cable], reels: Reels) -> Bool {
  length_laid(cables, :thick) <= reels.thick and length_laid(cables, :thin) <= reels.thin
}

pub fn Plan.new(generator: Post, reels: Reels) -> Plan {
  claim result.wires.cables.is_empty()
  claim result.wires.generator == generator and result.reels == reels

  Plan { wires: Network(generator), reels }
}

fn meters_of(cables: [Cable], gauge: Gauge) -> Int {
  claim result == length_laid(cables, gauge)

  cables.sum(cable => if cable.gauge == gauge { Int(cable.walkway.meters) } else { 0 })
}

pub fn Plan.used(self, gauge: Gauge) -> Int {
  claim result == length_laid(@wires.cables, gauge)

  meters_of(@wires.cables, gauge)
}

pub fn Plan.total_used(self) -> Int {
  claim result == @wires.cables.sum(cable => Int(cable.walkway.meters))

  @used(:thick) + @used(:thin)
}

pub fn Plan.left(self, gauge: Gauge) -> Int {
  claim result + length_laid(@wires.cables, gauge) == @reels.length(gauge)
  claim 0 <= result <= @reels.length(gauge)

  @reels.length(gauge) - @used(gauge)
}

// Whether these are the cables on the ground, in whatever order they were laid.
pub fn Plan.holds_just(self, cables: [Cable]) -> Bool {
  claim result == every cable: Cable { @wires.cables.has(cable) == cables.has(cable) }

  cables.all(cable => @wires.cables.has(cable)) and @wires.cables.all(cable => cables.has(cable))
}

pub type Outcome = accepted(Plan) | refused(Refusal)

// What would come of making this stroke with this tool.
pub fn Plan.after(self, tool: Tool, stroke: [Walkway]) -> Outcome {
  spec wanted = match tool {
    :reel(gauge) => with_stroke(@wires.cables, stroke, gauge)
    :winder => without_stroke(@wires.cables, stroke)
  }

  spec loops = tool != :winder and closes_a_loop(@wires.cables, stroke)

  // Only one of these can be so, and so a stroke that keeps the rules is accepted.
  claim match result {
    :accepted(next) => not loops and next.wires.cables == wanted and fits(wanted, @reels)
    :refused(:closes_loop(_)) => loops
    :refused(:runs_out(reel, missing)) =>
      not loops and missing > 0 and missing == length_laid(wanted, reel) - @reels.length(reel)
  }

  claim if result is :accepted(next) {
    next.reels == @reels and next.wires.generator == @wires.generator
  }

  // A player can always get their cable back.
  claim if tool == :winder { result is :accepted(_) }

  var next = self
  match tool {
    :reel(gauge) => next.lay(stroke, gauge) catch refusal { return :refused(refusal) }
    :winder => next.wind_in(stroke)
  }

  :accepted(next)
}

pub spec fn covers(cables: [Cable], walkway: Walkway) -> Bool {
  any cable in cables { cable.walkway == walkway }
}

// The stroke's walkways that have no cable yet, once each, in the order that it gets to them.
spec fn new_ground(cables: [Cable], stroke: [Walkway]) -> [Walkway] {
  claim every walkway: Walkway {
    result.has(walkway) == (stroke.has(walkway) and not covers(cables, walkway))
  }

  last = stroke.last() else return []
  earlier = new_ground(cables, stroke[..stroke.size - 1])
  if covers(cables, last) or earlier.has(last) { earlier } else { earlier + [last] }
}

spec fn laid_over(cables: [Cable], stroke: [Walkway], gauge: Gauge, swaps: Bool) -> [Cable] {
  cables.map(cable => if swaps and stroke.has(cable.walkway) {
    Cable { ..cable, gauge }
  } else {
    cable
  }) + new_ground(cables, stroke).map(walkway => Cable { walkway, gauge })
}

// The cables that a stroke asks for. It swaps those that it follows, unless it's a thin stroke that
// goes on to new ground.
pub spec fn with_stroke(cables: [Cable], stroke: [Walkway], gauge: Gauge) -> [Cable] {
  is_thin_branch = gauge == :thin and any walkway in stroke { not covers(cables, walkway) }
  laid_over(cables, stroke, gauge, not is_thin_branch)
}

// A walkway is in a loop if there's another way between its ends, so that no line can be drawn
// between them without crossing some other cable or some other part of the stroke.
pub spec fn is_in_loop(walkway: Walkway, cables: [Cable], stroke: [Walkway]) -> Bool {
  every side: List<Post> {
    if crosses(walkway, side) {
      any other: Walkway {
        other != walkway and crosses(other, side) and (covers(cables, other) or stroke.has(other))
      }
    }
  }
}

pub spec fn closes_a_loop(cables: [Cable], stroke: [Walkway]) -> Bool {
  any walkway in stroke { is_in_loop(walkway, cables, stroke) }
}

// Lays the whole stroke, or fails with a Refusal and lays none of it. Cable that it swaps for
// `gauge` goes back on its own reel.
pub fn Plan.lay(edit self, stroke: [Walkway], gauge: Gauge) {
  spec wanted = with_stroke(old @wires.cables, stroke, gauge)
  spec loops = closes_a_loop(old @wires.cables, stroke)
  claim succeeds == (not loops and fits(wanted, @reels))
  claim if fails { identical(self, old self) } else { @wires.cables == wanted }
  claim @reels == old @reels and @wires.generator == old @wires.generator

  // The other claims would allow a legal stroke to crash or hang.
  claim never panics
  claim terminates

  // A refusal gives the true reason.
  claim (fails Refusal.closes_loop(_)) == loops
  claim if fails Refusal.runs_out(reel, missing) {
    missing > 0 and missing == length_laid(wanted, reel) - @reels.length(reel)
  }

  // Nothing is laid, swapped or lost where the stroke didn't go.
  claim every cable: Cable {
    stroke.has(cable.walkway) or @wires.cables.has(cable) == (old @wires.cables).has(cable)
  }

  // A thick stroke never leaves a thin link in its own length.
  claim if succeeds and gauge == :thick {
    every cable in @wires.cables {
      if stroke.has(cable.walkway) { cable.gauge == :thick }
    }
  }

  // It never leaves a gap, in the stroke or in what was there before.
  claim if succeeds {
    every walkway in stroke { covers(@wires.cables, walkway) }
  }

  claim every cable in old @wires.cables { covers(@wires.cables, cable.walkway) }

  // Someone who follows a thick trunk to start a thin branch doesn't mean to thin the trunk.
  is_branching = stroke.any(walkway => @wires.index_of(walkway) is none)
  swaps = gauge == :thick or not is_branching

  var wires = @wires
  for at, walkway in stroke {
    invariant wires.cables == laid_over(@wires.cables, stroke[..at], gauge, swaps)
    invariant wires.generator == @wires.generator

    proof would_loop(wires, @wires.cables, stroke, walkway)
    put(edit wires, Cable { walkway, gauge }, swaps)
    proof lays_one_more(@wires.cables, stroke[..at], walkway, gauge, swaps)
    prove stroke[..at + 1] == stroke[..at] + [walkway]
  }

  prove wires.cables == wanted
  proof closed_no_loop(wires, @wires.cables, stroke)
  check_reel(wires, @reels, :thick)
  check_reel(wires, @reels, :thin)
  @wires = wires
}

spec fn with_cable(cables: [Cable], cable: Cable, swaps: Bool) -> [Cable] {
  if not covers(cables, cable.walkway) { return cables + [cable] }
  cables.map(other => if swaps and other.walkway == cable.walkway { cable } else { other })
}

fn put(edit wires: Network, cable: Cable, swaps: Bool) {
  claim if succeeds { wires.cables == with_cable(old wires.cables, cable, swaps) }
  claim wires.generator == old wires.generator
  spec were_joined = old wires.are_joined(cable.walkway.from, cable.walkway.to)
  claim fails == (were_joined and not covers(old wires.cables, cable.walkway))
  claim if fails { fails Refusal.closes_loop(_) }
  claim if succeeds { covers(wires.cables, cable.walkway) }
  claim every walkway: Walkway {
    if covers(old wires.cables, walkway) { covers(wires.cables, walkway) }
  }

  if wires.index_of(cable.walkway) is some(index) {
    if swaps { wires.set_gauge(index, cable.gauge) }
  } else if wires.are_joined(cable.walkway.from, cable.walkway.to) {
    fail Refusal.closes_loop(wires.way_round(cable.walkway) + [cable.walkway])
  } else {
    wires.add(cable)
  }
}

fn check_reel(wires: Network, reels: Reels, gauge: Gauge) {
  spec over = length_laid(wires.cables, gauge) - reels.length(gauge)
  claim fails == (over > 0)
  claim if fails {
    fails Refusal.runs_out(reel, missing) and reel == gauge and missing == over
  }

  missing_meters = meters_of(wires.cables, gauge) - reels.length(gauge)
  if missing_meters > 0 { fail Refusal.runs_out(gauge, missing_meters) }
}

// Takes up whatever cable the stroke follows, and puts it back on its reel.
pub fn Plan.wind_in(edit self, stroke: [Walkway]) {
  claim @wires.cables == without_stroke(old @wires.cables, stroke)
  claim @reels == old @reels and @wires.generator == old @wires.generator

  for at, walkway in stroke {
    invariant @wires.cables == without_stroke(old @wires.cables, stroke[..at])

    @take_up(walkway)
    proof winds_in_one_more(old @wires.cables, stroke, at)
  }
}

spec fn without_stroke(cables: [Cable], stroke: [Walkway]) -> [Cable] {
  cables.filter(cable => not stroke.has(cable.walkway))
}

fn Plan.take_up(edit self, walkway: Walkway) {
  claim @wires.cables == (old @wires.cables).filter(cable => cable.walkway != walkway)
  claim @reels == old @reels and @wires.generator == old @wires.generator

  if @wires.index_of(walkway) is some(index) { @wires.remove(index) }
}

// Each of a plan's cables would be accepted on top of those before it.
pub proof fn can_be_laid_again(cables: [Cable], reels: Reels, at: Int) {
  require 0 <= at < cables.size

  spec stroke = [cables[at].walkway]
  claim if any saved: Plan { saved.reels == reels and saved.wires.cables == cables } {
    with_stroke(cables[..at], stroke, cables[at].gauge) == cables[..at + 1]
      and not closes_a_loop(cables[..at], stroke)
      and fits(cables[..at + 1], reels)
  }

  prove every saved: Plan {
    if saved.wires.cables == cables {
      not covers(cables[..at], cables[at].walkway) and not closes_a_loop(cables[..at], stroke)
    }
  } by {
    prove crosses(cables[at].walkway, saved.wires.far_sides[at])
  }

  // The whole plan fits its reels, so the first part of it does.
  prove if fits(cables, reels) { fits(cables[..at + 1], reels) } by {
    part_is_shorter(cables, at + 1, :thick)
    part_is_shorter(cables, at + 1, :thin)  // The same goes for the other reel.
  }
}

// A stroke that's all on bare ground adds a cable for each of its walkways, and does nothing else.
pub proof fn only_adds(cables: [Cable], stroke: [Walkway], gauge: Gauge) {
  require has_no_repeats(stroke) and every walkway in stroke { not covers(cables, walkway) }
  claim with_stroke(cables, stroke, gauge)
    == cables + stroke.map(walkway => Cable { walkway, gauge })
}

// A stroke over a single cable changes only its gauge, and is accepted just when the reel allows.
pub proof fn swaps_one(laid: Plan, index: Int, gauge: Gauge) {
  require 0 <= index < laid.wires.cables.size

  spec cable = laid.wires.cables[index]
  spec outcome = laid.after(:reel(gauge), [cable.walkway])
  spec swapped = laid.wires.with_gauge(index, gauge).cables
  claim (outcome is :accepted(_))
    == (cable.gauge == gauge or cable.walkway.meters <= laid.left(gauge))
  claim if outcome is :accepted(next) {
    next.wires.cables == swapped and next.wires.generator == laid.wires.generator
  }

  closed_no_loop(laid.wires, laid.wires.cables, [cable.walkway])
  prove with_stroke(laid.wires.cables, [cable.walkway], gauge) == swapped
}
