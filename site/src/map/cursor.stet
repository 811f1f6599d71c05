// The keyboard's cursor, which goes from post to post and draws as a pointer does.
import ../game
import ../hand
import ../rules/clock { Tick }
import ../rules/gardens { Post }
import ../rules/geometry { Point }
import ../rules/gesture { post_toward }
import ../rules/network { Network }
import ../rules/stalls { Stall }
import ./cables { percent_lost }
import ./layout { At }

// There's none until a key is pressed on the map.
var place: Post? = none

task put_away_each_night {
  restart on game.day

  put_away()
}

pub fn put_away() { @place = none }

// The map can be taller than the window, and it keeps the arrow keys from scrolling.
fn go_to(post: Post) {
  @place = post
  Window.scroll_into_view("cursor")
}

pub fn move(x: F64, y: F64) {
  direction = layout.on_screen(Point { x, y })
  post = post_toward(game.tonight.open_posts(), @place else game.tonight.generator, direction)
  go_to(post)
  hand.move(post.point())
}

pub fn click() {
  post = @place else game.tonight.generator
  go_to(post)
  hand.press(post.point())
  hand.release()
}

pub view Cursor() {
  if @place is some(post) {
    <g class="keyboard">
      <circle id="cursor" class="cursor" cx={post.x} cy={post.y} r="33"/>
      <Costs
        wires={hand.preview.wires}
        stalls={game.tonight.market.stalls}
        tick={game.tick}
        post={post}
      />
    </g>
  }
}

// What the loads' tooltips say, for the cables that meet at the keyboard's post.
view Costs(wires: Network, stalls: [Stall], tick: Tick, post: Post) {
  for i, cable in wires.cables key i {
    if cable.walkway.other_end(post) is none or not wires.is_powered(post) { continue }
    <At point={cable.walkway.middle()}>
      <g class="cost">
        <rect x="-26" y="-29" width="52" height="18" rx="9"/>
        <text y="-15.5">"{cable.walkway.meters} m"</text>
        <rect x="-26" y="11" width="52" height="18" rx="9"/>
        <text y="24.5">"−{percent_lost(wires, stalls, tick, i)}"</text>
      </g>
    </At>
  }
}
