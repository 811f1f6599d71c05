import icons { Icon }
import ../game
import ../hand
import ../map/layout
import ../rules/network { Gauge }
import ./next_dim_lamp { NextDimLamp }

pub view Toolbar() {
  <div class="toolbar" tabindex="-1">
    if game.phase == :planning { <PlanningTools/> } else { <EveningTools/> }
    if layout.is_flipped { <NextDimLamp class="tool next"/> }
  </div>
}

view PlanningTools() {
  for gauge in Gauge.all { <Reel gauge={gauge}/> }
  <button class="tool winder" aria-pressed={hand.tool == :winder} on.click={hand.pick_up(:winder)}>
    <Icon name={icons.eraser}/>"Wind in"
  </button>
  <div class="edits">
    <IconButton
      label="Undo"
      icon={icons.undo_2}
      disabled={not game.can_undo}
      on.click={game.step_back()}
    />
    <IconButton
      label="Redo"
      icon={icons.redo_2}
      disabled={not game.can_redo}
      on.click={game.step_forward()}
    />
    <IconButton
      label="Wind in everything"
      icon={icons.trash_2}
      disabled={game.laid.wires.cables.is_empty()}
      on.click={game.wind_in_everything()}
    />
  </div>
  <button class="primary open end" on.click={game.open_market()}>
    <Icon name={icons.play}/>"Open the market"
  </button>
}

view IconButton(label: Str, icon: icons.Drawing, ...button) {
  <button class="ghost icon" aria-label={label} data-tip={label} ...><Icon name={icon}/></button>
}

view EveningTools() {
  if game.phase == :playing {
    <button class="tool" on.click={game.stop_evening()}>
      <Icon name={icons.square}/>"Stop"
    </button>
    <button class="tool" on.click={game.close_market()}>
      <Icon name={icons.fast_forward}/>"Skip to midnight"
    </button>
  }
  <p id="meals" class="end"><b>"{game.score.meals}"</b>" meals sold"</p>
}

// The reel turns and empties as cable is paid out.
view Reel(gauge: Gauge) {
  live left = hand.preview.left(gauge)
  live length = hand.preview.reels.length(gauge)

  <button
    class="tool reel {gauge.name}"
    aria-label="{gauge.label} cable"
    aria-describedby="left-{gauge.name}"
    aria-pressed={hand.tool == :reel(gauge)}
    on.click={hand.pick_up(:reel(gauge))}
  >
    <svg viewBox="-20 -20 40 40" aria-hidden="true" style.rotate="{@left * -9}deg">
      <circle class="coil" r={5.0 + 12.0 * F64(@left) / F64(@length)}/>
      <path class="spokes" d="M0-18V18M-16-9L16 9M16-9L-16 9"/>
      <circle class="rim" r="18.5"/>
      <circle class="hub" r="5"/>
    </svg>
    <span>
      <b>{gauge.label}</b>
      <small id="left-{gauge.name}">"{@left} of {@length} m left"</small>
    </span>
  </button>
}
