import widgets/tabs { Tabs }
import ../game
import ../progress
import ../rules/night { Day }
import ../rules/week { night_of }
import ./lanterns { Lanterns }

pub view WeekTabs() {
  <Tabs
    id="nights"
    class="week"
    aria-label="Nights"
    items={Day.all}
    selected={game.day}
    on.select={game.go_to(value)}
  >
    view label(day) {
      <span class="day">{day.label}</span>
      <Lanterns lit={progress.best(day).map(best => night_of(day).lanterns(best.score)) else 0}/>
    }
  </Tabs>
}
