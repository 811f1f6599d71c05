// The lemmas behind the claims of Plan.lay and Plan.wind_in.
part of plan

proof fn lays_one_more(
  cables: [Cable],
  stroke: [Walkway],
  walkway: Walkway,
  gauge: Gauge,
  swaps: Bool,
) {
  spec before = laid_over(cables, stroke, gauge, swaps)
  claim laid_over(cables, stroke + [walkway], gauge, swaps)
    == with_cable(before, Cable { walkway, gauge }, swaps)

  prove covers(before, walkway) == (covers(cables, walkway) or stroke.has(walkway))
}

// No line can be drawn between joined posts without crossing a cable.
proof fn would_loop(wires: Network, cables: [Cable], stroke: [Walkway], walkway: Walkway) {
  require every cable in wires.cables { covers(cables, cable.walkway) or stroke.has(cable.walkway) }
  claim if wires.are_joined(walkway.from, walkway.to) and not covers(wires.cables, walkway) {
    is_in_loop(walkway, cables, stroke)
  }
}

// If a Network holds the whole stroke, the line round each cable's far side crosses no other.
proof fn closed_no_loop(wires: Network, cables: [Cable], stroke: [Walkway]) {
  require every walkway: Walkway {
    covers(wires.cables, walkway) == (covers(cables, walkway) or stroke.has(walkway))
  }

  claim not closes_a_loop(cables, stroke)
}

proof fn winds_in_one_more(cables: [Cable], stroke: [Walkway], at: Int) {
  require 0 <= at < stroke.size
  claim without_stroke(cables, stroke[..at + 1])
    == without_stroke(cables, stroke[..at]).filter(cable => cable.walkway != stroke[at])
}

proof fn part_is_shorter(cables: [Cable], end: Int, gauge: Gauge) {
  require 0 <= end <= cables.size
  claim length_laid(cables[..end], gauge) <= length_laid(cables, gauge)
}
