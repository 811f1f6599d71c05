// The line of advice, which says what has just happened or what to try next.
import icons { Icon }
import ../game
import ../hand
import ../outlook
import ../rules/clock { time_text }
import ../rules/dimming { first_dimming, going_dim }
import ../rules/evening { Status }
import ../rules/plan { Refusal }
import ../rules/power { is_above_mark, shown_percent }
import ../rules/tracing { Finding, Remedy }
import ../words

live advice = if game.phase != :planning {
  commentary()
} else if hand.refusal is some(refusal) {
  explain(refusal)
} else if hand.obstacle is some(obstacle) {
  "The {obstacle.name} has closed that walkway, so cable has to go round."
} else if game.traced is some(stall) and outlook.finding is some(finding) {
  report(stall.name, finding)
} else {
  next_step()
}

fn names_of(status: Status) -> Text? {
  words.listed(outlook.readings.filter(now => now.status == status).map(now => now.stall.name))
}

fn commentary() -> Text {
  if names_of(:too_dim) is some(names) { return "It's too dim for {names} to trade." }
  if names_of(:unpowered) is some(names) { return "No power reaches {names}." }
  open = game.tonight.market.stalls.filter(stall => stall.is_open(game.tick))
  newest = open.max_by(stall => stall.opens) else return "The market has closed. Usiku mwema!"
  "Karibu! {newest.name} is serving {newest.dish.label.lower_ascii()}, and every lamp is bright."
}

fn explain(refusal: Refusal) -> Text {
  match refusal {
    :closes_loop(_) => "That would close a loop, so it's refused and costs no cable."
    :runs_out(gauge, meters) =>
      "The {gauge.name} reel is {meters} m short of that, so none is laid."
  }
}

fn report(name: Str, finding: Finding) -> Text {
  time = time_text(game.tick)
  match finding {
    :closed => "{name} is closed at {time}."
    :unpowered => "{name} has no power."
    :traced(found) =>
      "{name} reads {shown_percent(found.light)}% at {time}. {suggest(found.remedy)}"
  }
}

fn suggest(remedy: Remedy) -> Text {
  match remedy {
    :swap(walkway, light) => {
      is_bright = is_above_mark(light, game.tonight.market.mark)
      verdict = if is_bright { "bright enough" } else { "still too dim" }
      "Swap the marked {walkway.meters} m to thick for {shown_percent(light)}%, {verdict}."
    }
    :all_thick => "The way is all thick."
    :reel_too_short => "The thick reel is too short for any swap on the way."
  }
}

fn next_step() -> Text {
  if hand.posts.size == 1 {
    return "Now drag along the walkways, or click where the stroke should end."
  }

  if hand.tool == :winder {
    return "Click a cable, or drag along it, to put it back on its reel."
  }

  if game.laid.wires.cables.is_empty() {
    return "Drag from the yellow generator, along the walkways, to a stall's lamp."
  }

  if names_of(:too_dim) is some(names) {
    return "It's too dim for {names}. Go over busy cable with the thick reel, or share less of it."
  }

  unwired = outlook.readings.filter(now => not now.is_wired).map(now => now.stall.name)
  if words.listed(unwired) is some(names) {
    return "No power reaches {names} yet. You can branch off at any post."
  }

  if names_of(:trading) is none {
    return "Every stall is closed now. Slide the clock back to see the lamps."
  }

  // The lamps show the stroke that's being made, and opening the market would drop it.
  if hand.has_unlaid_changes {
    return "Every open stall would be bright. Finish the stroke to lay it."
  }

  other_hours()
}

fn other_hours() -> Text {
  tick = first_dimming(outlook.diaries)
    else return "Every open stall is bright. All stay bright all evening, so open the market."

  names = going_dim(outlook.diaries, tick).map(stall => stall.name)
  who = words.listed(names) else panic("some lamp goes dim then")
  verb = if names.size == 1 { "goes" } else { "go" }
  "Every open stall is bright now, but {who} {verb} dim at {time_text(tick)}."
}

pub view Advice() {
  <div class="advice" class.refused={hand.refusal is not none} tabindex="-1">
    <p id="advice" role="status">{@advice}</p>
    if hand.connection is some(offer) {
      <button class="connect thin" on.click={hand.connect()}>
        <span>"Connect " <span class="meters">"({offer.meters} m)"</span></span>
      </button>
    }
    if game.traced is not none {
      <button class="ghost icon" aria-label="Close the trace" on.click={game.end_trace()}>
        <Icon name={icons.x}/>
      </button>
    }
  </div>
}
