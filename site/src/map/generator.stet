import ../rules/gardens { Post }
import ./layout { At }

pub view Generator(post: Post, is_waiting: Bool) {
  <At point={post.point()}>
    <g class="generator">
      <title>"Generator"</title>
      <circle class="halo" r="36"/>
      if is_waiting { <circle class="beacon" r="36"/> }
      <path class="frame" d="M-20-18v-8h22v8M17-18v-10h6"/>
      <rect x="-28" y="-19" width="56" height="38" rx="7"/>
      <path class="frame" d="M8-8h12M8 0h12M8 8h12"/>
      <path d="M-8-14L-20 3h8l-2 11L-1-3h-9Z"/>
      <circle cx="-17" cy="22" r="6"/>
      <circle cx="17" cy="22" r="6"/>
    </g>
  </At>
}
