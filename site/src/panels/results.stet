// How the evening went.
import widgets/dialog { AlertDialog }
import ../game
import ../outlook
import ../rules/clock { time_text }
import ../rules/evening { Diary }
import ../rules/night { Goal, Night, Score }
import ./lanterns { Lantern, Lanterns }

fn verdict(tonight: Night, score: Score) -> Text {
  match tonight.lanterns(score) {
    0 => "A dark night"
    1 => "Some went home hungry"
    2 => "Everybody ate"
    else => "Hongera! You've matched the fundi"
  }
}

fn describe(goal: Goal, tonight: Night) -> Text {
  match goal {
    :two_thirds => "Sell {tonight.two_thirds_of_meals()} meals"
    :every_meal => "Sell all {tonight.market.all_meals()} meals"
    :match_the_fundi => "Sell them all with {tonight.fundi_meters()} m of cable or less"
  }
}

fn complaint(diary: Diary) -> Text? {
  tick = try diary.first_trouble()
  cause = if diary.statuses[tick] == :unpowered {
    "had no power"
  } else {
    "went dim at {time_text(tick)}"
  }

  "{diary.stall.name} {cause}, and lost {diary.meals_lost().with_noun("meal", "meals")}."
}

pub view Goals(score: Score?) {
  <ul class="goals">
    for goal in Goal.all {
      is_met = score is some(scored) and game.tonight.is_met(goal, scored)
      <li class.met={is_met}><Lantern is_lit={is_met}/>{describe(goal, game.tonight)}</li>
    }
  </ul>
}

pub view Results() {
  live lit = game.tonight.lanterns(game.score)

  // The dialog gives the focus to its first button, and a short window scrolls down to that.
  task open_at_the_top {
    await next_draw()
    Window.scroll("results", 0, 0)
  }

  <AlertDialog
    id="results"
    class="results"
    aria-label="The evening's takings"
    on.close={game.leave_results()}
  >
    <div class="prize"><Lanterns lit={@lit}/></div>
    <h2>{verdict(game.tonight, game.score)}</h2>
    <dl class="takings">
      <div>
        <dt>"Meals sold"</dt>
        <dd class="figure">"{game.score.meals}"</dd>
        <dd>"of {game.tonight.market.all_meals()}"</dd>
      </div>
      <div>
        <dt>"Cable used"</dt>
        <dd class="figure">"{game.score.meters} m"</dd>
        <dd>"{game.laid.used(:thick)} m thick, {game.laid.used(:thin)} m thin"</dd>
      </div>
    </dl>
    <Goals score={game.score}/>
    <ul class="complaints">
      for line in outlook.diaries.filter_map(complaint) { <li>{line}</li> }
    </ul>
    <footer>
      <button on.click={game.leave_results()}>"Back to the cables"</button>
      if @lit > 0 and game.day.next() is some(tomorrow) {
        <button class="primary" on.click={game.go_to(tomorrow)}>"Next night"</button>
      }
    </footer>
  </AlertDialog>
}
