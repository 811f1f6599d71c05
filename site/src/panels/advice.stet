// The line under the map, which says what has just happened or what to try next.
import ../game
import ../hand
import ../rules/plan { Refusal }

live advice = if hand.refusal is some(refusal) { explain(refusal) } else { next_step() }

fn explain(refusal: Refusal) -> Text {
  match refusal {
    :closes_loop(_) => "That would close a loop, so it's refused and costs no cable."
    :runs_out(gauge, meters) =>
      "The {gauge.name} reel is {meters} m short of that, so none is laid."
  }
}

fn next_step() -> Text {
  if hand.posts.size == 1 {
    return "Now drag along the walkways, or click where the stroke should end."
  }

  if hand.tool == :winder {
    return "Click a cable, or drag along it, to put it back on its reel."
  }

  if game.laid.wires.cables.is_empty() {
    return "Drag from the yellow generator, along the walkways, to a stall's lamp."
  }

  "You can branch off at any post."
}

pub view Advice() {
  <p id="advice" role="status" class.refused={hand.refusal is not none}>{@advice}</p>
}
