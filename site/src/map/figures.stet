// Small drawings, each around its own origin. `variety` keeps neighbors from looking alike.

const clothes: List<Literal> = ["#fff3dc", "#f2588a", "#ffc43d", "#4cc9a4", "#8f9bff"]

pub view Palm(variety: Int) {
  lean = variety % 3 * 7 - 7

  <ellipse cy="30" rx="22" ry="6" fill="#0003"/>
  <path d="M0 30Q{-lean} 8 {lean} -12" fill="none" stroke="#8d6e50" stroke-width="5"/>
  for side in [-1, 1] {
    for droop in [-48, -12, 26] {
      <path
        transform="translate({lean} -12) scale({side} 1) rotate({droop + lean * side})"
        d="M0 0Q18-17 35 3Q17-3 0 0"
        fill={if droop == -12 { "#6cba78" } else { "#4d9e6a" }}
      />
    }
  }
}

pub view Person(variety: Int) {
  <path d="M-7 10Q-8-6 0-6T7 10Z" fill={clothes[variety % clothes.size]}/>
  <circle cy="-10" r="5" fill="#7a4a2e"/>
  <path d="M-5-11a5 5.5 0 0 1 10 0Z" fill={clothes[(variety + 2) % clothes.size]}/>
}

pub view Cat() {
  <path d="M-7 10Q-9 0-5-4L-6-14L-2-11H2L6-14L5-4Q9 0 7 10Z" fill="#07060f"/>
  <path d="M6 9q10-1 7-11" fill="none" stroke="#07060f" stroke-width="2.5"/>
  <path d="M-2.4-7.5h.1M2.4-7.5h.1" stroke="#c8ff6b" stroke-width="2.4"/>
}
