// The state of the game: which night it is, the plan for it, and the time on the clock.
import extra/undo
import ./progress
import ./rules/clock { Tick, midnight }
import ./rules/evening { Diary, earliest_trouble, meals_sold }
import ./rules/night { Day, Score }
import ./rules/plan { Plan }
import ./rules/stalls { Stall }
import ./rules/week { night_of }

const tick_length = 500ms

pub type Phase = planning | playing | over

pub var day = progress.last_day()
pub var laid = saved_plan(@day)
pub var tick: Tick = night_of(@day).market.rush_hour()
pub var phase = Phase.planning
pub var shows_hint = false

// The stall whose lamp is being traced.
pub var traced: Stall? = none

// Each stall's whole evening is worked out as the market opens, for the clock to play back. It's
// empty while the player is planning.
pub var playback: List<Diary> = []

var history = undo.History<Plan>.new()

pub live tonight = night_of(@day)
pub live can_undo = @phase == :planning and @history.can_undo()
pub live can_redo = @phase == :planning and @history.can_redo()

pub live best = progress.best(@day)

pub live can_lay_best =
  @phase == :planning and @best?.cables is some(cables) and not @laid.holds_just(cables)

// How much of the evening the player has seen.
pub live played_to: Tick = if @phase == :playing { @tick } else { midnight }

pub live score = Score {
  meals: u16(meals_sold(@playback, @played_to)),
  meters: u16(@laid.total_used()),
}

// These are tested after every event of every page test.
tested claim @laid.reels == @tonight.reels and @laid.wires.generator == @tonight.generator
tested claim @laid.wires.cables.all(cable => @tonight.is_open(cable.walkway))
tested claim if @traced is some(stall) { @phase == :planning and @tonight.market.stalls.has(stall) }

tested claim if @phase == :planning {
  @playback.is_empty()
} else {
  @playback == @tonight.market.diaries(@laid.wires)
}

task run_clock {
  run while @phase == :playing

  loop {
    await sleep(tick_length)
    if @tick + 1 < midnight { @tick += 1 } else { close_market() }
  }
}

// If another tab changes this night's cables, this one follows, so as not to save over them.
task follow_other_tabs {
  restart on progress.outside_changes

  if saved_plan(@day).wires.cables != @laid.wires.cables { begin(@day) }
}

fn saved_plan(chosen: Day) -> Plan { night_of(chosen).plan_with(progress.cables(chosen)) }

fn begin(chosen: Day) {
  @day = chosen
  @laid = saved_plan(chosen)
  @shows_hint = false
  @history.clear()
  plan_at(@tonight.market.rush_hour())
}

pub fn go_to(chosen: Day) {
  if chosen == @day { return }
  progress.save_day(chosen)
  end_trace()
  begin(chosen)
}

pub fn adopt(take next: Plan) {
  if @phase != :planning or next.wires.cables == @laid.wires.cables { return }
  @history.record(@laid)
  @laid = next
  save_plan()
}

pub fn wind_in_everything() { adopt(@tonight.plan_with([])) }

pub fn lay_best_plan() {
  if @best?.cables is some(cables) { adopt(@tonight.plan_with(cables)) }
}

pub fn step_back() {
  if @can_undo and @history.undo(edit @laid) { save_plan() }
}

pub fn step_forward() {
  if @can_redo and @history.redo(edit @laid) { save_plan() }
}

fn save_plan() { progress.save_cables(@day, @laid.wires.cables) }

pub fn toggle_hint() { @shows_hint = not @shows_hint }

pub fn look_at(moment: Tick) {
  if @phase == :planning { @tick = moment }
}

pub fn begin_trace(stall: Stall) {
  if @phase == :planning { @traced = stall }
}

pub fn end_trace() { @traced = none }

pub fn open_market() {
  end_trace()
  @playback = @tonight.market.diaries(@laid.wires)
  @tick = 0
  @phase = :playing
}

pub fn close_market() {
  @tick = midnight
  @phase = :over
  progress.save_evening(@day, @score, @laid.wires.cables)
}

pub fn stop_evening() { plan_at(@tonight.market.rush_hour()) }

// After a whole evening, the clock goes back to the first moment that something went wrong.
pub fn leave_results() {
  plan_at(earliest_trouble(@playback) else @tonight.market.rush_hour())
}

fn plan_at(moment: Tick) {
  @playback = []
  @tick = moment
  @phase = :planning
}
