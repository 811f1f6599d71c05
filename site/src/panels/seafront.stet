// The view out to sea. The sun sets, the moon rises and the dhows drift as the clock moves.
import ../rules/clock { Tick }

const horizon = 76

// The Old Fort, and the clock tower of the House of Wonders.
const skyline =
  "M800 80V60h8v5h8v-5h8v5h8V46h6v5h7v-5h7v5h7v-5h6v18h9v-5h9v5h9v-5h9v5h14V44l16-8h26V20"
    + "l10-13 10 13v16h26l16 8v16h12V52q14-22 28 0v8h10V28l5-9 5 9v26h14v-8h27v34Z"

pub view Seafront(tick: Tick) {
  darkness = min(F64(tick) / 17.0, 1.0)

  <svg
    class="seafront"
    viewBox="0 0 1120 108"
    preserveAspectRatio="xMidYMid slice"
    aria-hidden="true"
  >
    <linearGradient id="sunset" x2="0" y2="1">
      <stop offset="0" stop-color="#7a4a94"/>
      <stop offset="0.6" stop-color="#f0766a"/>
      <stop offset="1" stop-color="#ffc46b"/>
    </linearGradient>
    <rect width="1120" height="108" fill="#211f52"/>
    <Stars/>
    <path
      class="moving"
      d="M610 90a11 11 0 1 0 18 8a9.5 9.5 0 0 1-18-8"
      fill="#fff3dc"
      style.translate="{tick * -2}px {F64(tick) * -2.3}px"
    />
    <rect
      class="moving"
      width="1120"
      height={horizon}
      fill="url(#sunset)"
      style.opacity={1.0 - darkness}
    />
    <circle class="moving" cx="520" cy="60" r="22" fill="#fff0b8" style.translate="0 {tick * 8}px"/>
    <rect y={horizon} width="1120" height="32" fill="#12254d"/>
    <rect
      class="moving"
      y={horizon}
      width="1120"
      height="32"
      fill="#8a5c86"
      style.opacity={1.0 - darkness}
    />
    <path class="swell" d="M0 84H1120M-37 93H1120M-81 102H1120"/>
    <path class="silhouette" d={skyline}/>
    <path
      class="windows moving"
      d="M926 50h86M926 63h86M965 25h5M1042 62h5M1100 58h16"
      style.opacity={darkness}
    />
    <Dhow x={150 + tick * 4} y={96} scale={1.0}/>
    <Dhow x={430 - tick} y={82} scale={0.5}/>
    <Dhow x={640 + tick * 2} y={88} scale={0.7}/>
  </svg>
}

view Stars() {
  for i in 0..60 {
    <circle
      cx={i * i * 71 % 1117}
      cy={i * 37 % 67 + 3}
      r={if i % 4 == 0 { 1.3 } else { 0.7 }}
      fill="#fff"
    />
  }
}

view Dhow(x: Int, y: Int, scale: F64) {
  <g class="moving" style.translate="{x}px {y}px" style.scale={scale}>
    <path d="M34-15L-22-72Q-14-40-28-14Z" fill="#e9cfc0" opacity="0.85"/>
    <path class="silhouette" d="M-36-10H0L3-46h2L3-10L42-14L26 2H-28Z"/>
  </g>
}
