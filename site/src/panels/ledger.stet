// The stalls' timetable, which shows the forecast, and fills in afresh as an evening plays.
import fields
import icons { Icon }
import extra/data_table { column }
import ../game
import ../map/stall_picture { color_of, icon_of }
import ../outlook
import ../rules/clock { midnight }
import ../rules/evening { Diary, Status }
import ../rules/stalls { Dish, Stall }
import ../words

data Row { name: Text, dish: Dish, watts: Int, opens: Int, meals: Int, all_meals: Int }
Row is fields.Fields

fn diary_of(stall: Stall) -> Diary? { outlook.diaries.first_where(diary => diary.stall == stall) }

live rows = game.tonight.market.stalls.map(stall => Row {
  name: stall.name,
  dish: stall.dish,
  watts: stall.dish.watts,
  opens: stall.opens,
  meals: diary_of(stall)?.meals_before(game.played_to) else 0,
  all_meals: stall.all_meals(),
})

pub view Ledger() {
  live columns = [
    column("name", "Stall"), column("watts", "Draws"), column("opens", "Open"),
    column("meals", "Meals"),
  ]
  live table = data_table.table(@rows, row => row.name, @columns)

  <data_table.Table table={@table} label="Stalls" cards={false} class="ledger">
    view cell(row, field) {
      stall = game.tonight.market.stalls.first_where(one => one.name == row.name) else return
      match field {
        "name" => <Cook stall={stall}/>
        "watts" => "{words.kilowatts(row.watts)}"
        "meals" => "{row.meals}/{row.all_meals}"
        else => <Hours stall={stall}/>
      }
    }
  </data_table.Table>
}

view Cook(stall: Stall) {
  <button
    class="plain cook"
    data-tip={stall.dish.label}
    aria-current={game.traced == stall}
    aria-disabled={game.phase != :planning}
    on.click={if game.phase == :planning { outlook.choose_lamp(stall) }}
  >
    <Icon name={icon_of(stall.dish)} style.color={color_of(stall.dish)}/>{stall.name}
  </button>
}

// The bar spans a stall's opening hours. It turns gold where it traded, and red where it couldn't.
view Hours(stall: Stall) {
  live seen: List<Status> = if diary_of(stall) is some(diary) {
    diary.statuses[..game.played_to]
  } else {
    []
  }

  <svg
    class="strip"
    viewBox="0 -2 {midnight} 4"
    preserveAspectRatio="none"
    role="img"
    aria-label={words.hours(stall)}
  >
    <path class="open" d="M{stall.opens} 0H{stall.closes}"/>
    <path class="traded" d={ticks_where(@seen, status => status == :trading)}/>
    <path class="lost" d={ticks_where(@seen, status => status.is_losing_trade())}/>
    <path class="now" d="M{game.tick} -2v4"/>
  </svg>
}

fn ticks_where(statuses: [Status], is_wanted: fn(Status) -> Bool) -> Text {
  var path = ""
  for tick, status in statuses {
    if is_wanted(status) { path.add("M{tick} 0h1") }
  }

  path
}
