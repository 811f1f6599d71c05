// The map as a control, which passes what the pointer and the keys do to the player's hand.
import browser
import ../double_click
import ../game
import ../hand
import ../outlook
import ../rules/gardens { Post }
import ../rules/geometry { Point }
import ../rules/gesture { post_toward }
import ./cables { Costs }
import ./layout
import ./scene { Scene }
import ./trace_marks { TracedLosses }

// The id of the pointer that's drawing. Any other finger is ignored until it's lifted.
var drawing_pointer: Int? = none

// The post that the arrow keys have moved to, for someone who's drawing by keyboard.
var cursor: Post? = none

task forget_cursor {
  restart on game.day

  @cursor = none
}

// A release that happens in another window is never reported.
task let_go_on_blur {
  loop {
    await Window.wait_for(["blur"])
    @drawing_pointer = none
    hand.cancel()
  }
}

fn press(event: PointerEvent) {
  if event.button != 0 or is_second_finger(event) or double_click.absorb(event) { return }
  @drawing_pointer = event.id
  @cursor = none
  hand.press(layout.point_under(event))
}

fn move(event: PointerEvent) {
  if is_second_finger(event) { return }
  hand.move(layout.point_under(event))

  // The map can fill a phone's screen, so a finger that isn't drawing has to scroll the page.
  if event.touch and hand.posts.is_empty() { window.scroll_by(0.0, -event.dy) }
}

fn is_second_finger(event: PointerEvent) -> Bool { @drawing_pointer is some(id) and id != event.id }

fn lift(event: PointerEvent, is_interrupted: Bool = false) {
  if @drawing_pointer != event.id { return }
  @drawing_pointer = none
  if is_interrupted { hand.cancel() } else { hand.release() }
}

// The map can be taller than the window, and it keeps the arrow keys from scrolling.
fn put_cursor(post: Post) {
  @cursor = post
  Window.scroll_into_view("cursor")
}

fn move_cursor(x: F64, y: F64) {
  direction = layout.on_screen(Point { x, y })
  post = post_toward(game.tonight.open_posts(), @cursor else game.tonight.generator, direction)
  put_cursor(post)
  hand.move(post.point())
}

fn click_cursor() {
  post = @cursor else game.tonight.generator
  put_cursor(post)
  hand.press(post.point())
  hand.release()
}

pub view MarketMap() {
  <svg
    id="map"
    viewBox="0 0 {layout.size.x} {layout.size.y}"
    role="application"
    aria-label="Map of the market"
    aria-description="Move between posts with the arrow keys, and press Enter at each end of a stroke."
    tabindex="0"
    on.mount={double_click.listen()}
    on.keydown.left.prevent={move_cursor(-1.0, 0.0)}
    on.keydown.right.prevent={move_cursor(1.0, 0.0)}
    on.keydown.up.prevent={move_cursor(0.0, -1.0)}
    on.keydown.down.prevent={move_cursor(0.0, 1.0)}
    on.keydown.enter={if not event.repeat { click_cursor() }}
    on.pointerdown={press(event)}
    on.pointermove={move(event)}
    on.pointerup={lift(event)}
    on.pointercancel={lift(event, is_interrupted: true)}
  >
    <g transform={layout.transform}>
      <Scene/>
      if @cursor is some(post) {
        <g class="keyboard">
          <circle id="cursor" class="cursor" cx={post.x} cy={post.y} r="33"/>
          <Costs
            wires={hand.preview.wires}
            stalls={game.tonight.market.stalls}
            tick={game.tick}
            post={post}
          />
        </g>
      }
      // These come last, so that the keyboard's figures can't hide their marks.
      if outlook.finding is some(:traced(found)) { <TracedLosses found={found}/> }
    </g>
  </svg>
}
