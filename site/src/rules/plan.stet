// The player's plan: a network, and the two reels that it's paid out from, a stroke at a time.
import ./gardens { Post, Walkway }
import ./network { Cable, Gauge, Network }

// How many meters each reel holds when it's full.
pub data Reels { thick: u16, thin: u16 }

pub fn Reels.length(self, gauge: Gauge) -> Int {
  claim result == (if gauge == :thick { @thick } else { @thin })

  match gauge {
    :thick => @thick
    :thin => @thin
  }
}

pub type Refusal = closes_loop(ring: List<Walkway>) | runs_out(gauge: Gauge, missing_meters: Int)

pub type Tool = reel(Gauge) | winder

pub type Plan { pub readonly wires: Network, pub readonly reels: Reels }
  claim fits(@wires.cables, @reels)

// The claims measure cable with this, and the code with `meters_of`. Don't merge the two, or one
// slip would change both.
pub spec fn length_laid(cables: [Cable], gauge: Gauge) -> Int {
  cables.filter(cable => cable.gauge == gauge).sum(cable => Int(cable.walkway.meters))
}

pub spec fn fits(cables: [Cable], reels: Reels) -> Bool {
  length_laid(cables, :thick) <= reels.thick and length_laid(cables, :thin) <= reels.thin
}

pub fn Plan.new(generator: Post, reels: Reels) -> Plan {
  claim result.wires.cables.is_empty()
  claim result.wires.generator == generator and result.reels == reels

  Plan { wires: Network(generator), reels }
}

fn meters_of(cables: [Cable], gauge: Gauge) -> Int {
  claim result == length_laid(cables, gauge)

  cables.sum(cable => if cable.gauge == gauge { Int(cable.walkway.meters) } else { 0 })
}

pub fn Plan.used(self, gauge: Gauge) -> Int {
  claim result == length_laid(@wires.cables, gauge)

  meters_of(@wires.cables, gauge)
}

pub fn Plan.total_used(self) -> Int {
  claim result == @wires.cables.sum(cable => Int(cable.walkway.meters))

  @used(:thick) + @used(:thin)
}

pub fn Plan.left(self, gauge: Gauge) -> Int {
  claim result + length_laid(@wires.cables, gauge) == @reels.length(gauge)
  claim 0 <= result <= @reels.length(gauge)

  @reels.length(gauge) - @used(gauge)
}

pub type Outcome = accepted(Plan) | refused(Refusal)

// What would come of making this stroke with this tool.
pub fn Plan.after(self, tool: Tool, stroke: [Walkway]) -> Outcome {
  var next = self
  match tool {
    :reel(gauge) => next.lay(stroke, gauge) catch refusal { return :refused(refusal) }
    :winder => next.wind_in(stroke)
  }

  :accepted(next)
}

spec fn covers(cables: [Cable], walkway: Walkway) -> Bool {
  any cable in cables { cable.walkway == walkway }
}

// Lays the whole stroke, or fails with a Refusal and lays none of it. Cable that it retraces is
// swapped for `gauge`, and goes back on its own reel.
pub fn Plan.lay(edit self, stroke: [Walkway], gauge: Gauge) {
  claim if fails { identical(self, old self) }

  // A Network has no loops, so these two mean that a stroke that would close one is refused.
  claim if succeeds {
    every walkway in stroke { covers(@wires.cables, walkway) }
  }

  claim every cable in old @wires.cables { covers(@wires.cables, cable.walkway) }

  // Someone who follows a thick trunk to start a thin branch doesn't mean to thin the trunk.
  is_branching = stroke.any(walkway => @wires.index_of(walkway) is none)
  swaps = gauge == :thick or not is_branching

  var wires = @wires
  for walkway in stroke { put(edit wires, Cable { walkway, gauge }, swaps) }

  check_reel(wires, @reels, :thick)
  check_reel(wires, @reels, :thin)
  @wires = wires
}

fn put(edit wires: Network, cable: Cable, swaps: Bool) {
  spec were_joined = old wires.are_joined(cable.walkway.from, cable.walkway.to)
  claim fails == (were_joined and not covers(old wires.cables, cable.walkway))
  claim if succeeds { covers(wires.cables, cable.walkway) }
  claim every walkway: Walkway {
    if covers(old wires.cables, walkway) { covers(wires.cables, walkway) }
  }

  if wires.index_of(cable.walkway) is some(index) {
    if swaps { wires.set_gauge(index, cable.gauge) }
  } else if wires.are_joined(cable.walkway.from, cable.walkway.to) {
    fail Refusal.closes_loop(wires.way_round(cable.walkway) + [cable.walkway])
  } else {
    wires.add(cable)
  }
}

fn check_reel(wires: Network, reels: Reels, gauge: Gauge) {
  claim fails == (length_laid(wires.cables, gauge) > reels.length(gauge))

  missing_meters = meters_of(wires.cables, gauge) - reels.length(gauge)
  if missing_meters > 0 { fail Refusal.runs_out(gauge, missing_meters) }
}

// Takes up whatever cable the stroke follows, and puts it back on its reel.
pub fn Plan.wind_in(edit self, stroke: [Walkway]) {
  for walkway in stroke { @take_up(walkway) }
}

fn Plan.take_up(edit self, walkway: Walkway) {
  if @wires.index_of(walkway) is some(index) { @wires.remove(index) }
}
