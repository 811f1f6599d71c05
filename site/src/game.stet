// The state of the game: which night it is, the plan for it, and the time on the clock.
import ./rules/clock { Tick }
import ./rules/night { Day }
import ./rules/plan { Plan }
import ./rules/week { night_of }

pub var day = Day.monday
pub var laid = night_of(:monday).plan_with([])
pub var tick: Tick = night_of(:monday).market.rush_hour()

pub live tonight = night_of(@day)

pub fn adopt(take next: Plan) { @laid = next }

pub fn look_at(moment: Tick) { @tick = moment }
