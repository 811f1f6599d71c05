import icons { Icon }
import ../rules/evening { Reading }
import ./layout { At }
import ./stall_picture { color_of }

pub view GlowGradient() {
  <radialGradient id="glow">
    <stop offset="0" stop-color="#fff0b8" stop-opacity="0.95"/>
    <stop offset="0.25" stop-color="#ffc65c" stop-opacity="0.55"/>
    <stop offset="0.6" stop-color="#ff9a3c" stop-opacity="0.18"/>
    <stop offset="1" stop-color="#ff7a3c" stop-opacity="0"/>
  </radialGradient>
}

// The pool of light on the ground, and the string of bulbs that ties a stall to its lamp.
pub view Glow(reading: Reading) {
  Reading { stall, status, percent, .. } = reading

  // Squaring makes the few percent that matter easy to see.
  strength = if status == :closed { 0.0 } else { F64(percent * percent) / 10_000.0 }
  post = stall.post.point()
  hook = post.toward(stall.point(), 0.72)

  <circle
    class="glow"
    cx={post.x}
    cy={post.y}
    r={70.0 + 130.0 * strength}
    fill="url(#glow)"
    style.opacity={min(strength * 1.3, 1.0)}
  />
  <line
    class="string"
    stroke={color_of(stall.dish)}
    x1={post.x}
    y1={post.y}
    x2={hook.x}
    y2={hook.y}
  />
  <line class="bulbs {status.name}" x1={post.x} y1={post.y} x2={hook.x} y2={hook.y}/>
}

// The ring round a lamp fills clockwise with its brightness, and has a notch at the mark.
pub view Lamp(reading: Reading, mark: Int) {
  Reading { stall, status, percent, is_wired } = reading

  <At point={stall.post.point()}>
    <g class="lamp {status.name}" class.unwired={not is_wired} data-stall={stall.name}>
      <circle id="lamp-{stall.post.name}" class="housing" r="28.5" stroke={color_of(stall.dish)}/>
      <circle class="glass" r="19.5"/>
      if status is :trading | :too_dim {
        <circle
          class="level"
          r="23.5"
          pathLength="100"
          stroke-dasharray="{percent} 100"
          transform="rotate(-90)"
        />
        <text y="5">"{percent}%"</text>
      } else {
        <g transform="translate(-12 -12)">
          <Icon name={if is_wired { icons.moon } else { icons.lightbulb }}/>
        </g>
      }
      <path class="mark" d="M0-20V-28" transform="rotate({mark * 360 / 100})"/>
    </g>
  </At>
}
