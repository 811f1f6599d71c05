// The state of the game: which night it is, the plan for it, and the time on the clock.
import ./rules/clock { Tick }
import ./rules/night { Day }
import ./rules/week { night_of }

pub var day = Day.monday
pub var tick: Tick = 0

pub live tonight = night_of(@day)
