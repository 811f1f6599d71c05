import icons { Icon }
import ../hand
import ../rules/network { Gauge }

pub view Toolbar() {
  <div class="toolbar">
    for gauge in Gauge.all { <Reel gauge={gauge}/> }
    <button class="tool" aria-pressed={hand.tool == :winder} on.click={hand.pick_up(:winder)}>
      <Icon name={icons.eraser}/>"Wind in"
    </button>
  </div>
}

// The reel turns and empties as cable is paid out.
view Reel(gauge: Gauge) {
  live left = hand.preview.left(gauge)
  live length = hand.preview.reels.length(gauge)

  <button
    class="tool reel {gauge.name}"
    aria-label="{gauge.label} cable"
    aria-describedby="left-{gauge.name}"
    aria-pressed={hand.tool == :reel(gauge)}
    on.click={hand.pick_up(:reel(gauge))}
  >
    <svg viewBox="-20 -20 40 40" aria-hidden="true" style.rotate="{@left * -9}deg">
      <circle class="coil" r={5.0 + 12.0 * F64(@left) / F64(@length)}/>
      <path class="spokes" d="M0-18V18M-16-9L16 9M16-9L-16 9"/>
      <circle class="rim" r="18.5"/>
      <circle class="hub" r="5"/>
    </svg>
    <span>
      <b>{gauge.label}</b>
      <small id="left-{gauge.name}">"{@left} of {@length} m left"</small>
    </span>
  </button>
}
