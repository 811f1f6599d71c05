import icons { Icon }
import widgets/dialog { Dialog }
import widgets/shortcuts
import ../game
import ../keys

pub view Help() {
  var is_reading = false

  <div class="help">
    <button class="small" on.click={@is_reading = true}>
      <Icon name={icons.book_open}/>"How to play"
    </button>
    <button class="small" aria-pressed={game.shows_hint} on.click={game.toggle_hint()}>
      <Icon name={icons.route}/>"Ask for a hint"
    </button>
  </div>
  if game.shows_hint {
    <p class="hint">
      "The fundi, the market's old electrician, has chalked a winning route. "
      "Where the thick cable goes is up to you."
    </p>
  }
  if @is_reading { <Instructions on.close={@is_reading = false}/> }
}

view Instructions(on.close) {
  <Dialog class="instructions" aria-label="How to play" on.close={on.close()}>
    <h2 tabindex="-1" autofocus>"How to play"</h2>
    <p>
      <b>"Run cable to every lamp. "</b>
      "Drag along the walkways, or click the two ends of a stroke. You can branch at any post, "
      "but a stroke that would close a loop is refused."
    </p>
    <p>
      <b>"Long, busy cables dim the lamps. "</b>
      "A cable carries the power of every open stall beyond it. Each kilowatt takes 4% of the light "
      "in 10 m of thin cable, and only 1% in 10 m of thick."
    </p>
    <p>
      <b>"A stall trades only while its lamp is above the mark. "</b>
      "That's the white notch on its ring. Slide the clock to see each hour before you open."
    </p>
    <p>
      <b>"The forecast says what your cables will sell. "</b>
      "The table has each stall's meals, and a bar that's gold while it trades and red while it "
      "can't. The clock's track is red while some lamp is too dim."
    </p>
    <p>
      <b>"Trace a lamp to see where its light goes. "</b>
      "Press “Next dim lamp”, or choose a stall's name in the table. Each cable on its way shows "
      "the light that it takes. A triangle marks the costliest, and stripes mark the best swap to "
      "thick. The cross by the advice closes the trace, and so does Escape."
    </p>
    <p>
      <b>"Connect a stall with one press. "</b>
      "Choose the name of a stall that has no power, and press “Connect” by the advice. That lays "
      "the least thin cable that brings it power, using any that's on the ground. One Undo takes it "
      "all back."
    </p>
    <p>
      <b>"Changing your mind is free. "</b>
      "Click a cable with the other reel to swap it, or wind it in to get it back."
    </p>
    <div class="keyboard wide-only">
      <p>
        "On the map, the arrow keys move between posts, and Enter marks each end of a stroke. "
        "The cables at your post show their length, and how much light they take."
      </p>
      <shortcuts.Sheet commands={keys.commands}/>
    </div>
    <footer><button class="primary" on.click={on.close()}>"Got it"</button></footer>
  </Dialog>
}
