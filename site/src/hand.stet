// The player's hand: the tool that it holds, and the stroke that it's making.
import ./game
import ./rules/connecting { connection_to }
import ./rules/geometry { Point }
import ./rules/gesture { Gesture, Target, obstacle_at }
import ./rules/night { Obstacle }
import ./rules/plan { Outcome, Refusal, Tool }

pub var tool = Tool.reel(:thin)
var motion = Gesture.idle

// This stays on show after its stroke has gone, so that there's time to read it.
var last_refusal: Refusal? = none

// What has closed the walkway that the stroke is over. After a press on such a walkway, which
// starts no stroke, it stays on show as a refusal does.
pub var obstacle: Obstacle? = none

live open = game.tonight.open_walkways()
pub live posts = @motion.posts(@open)
pub live stroke = @motion.stroke(@open)
live outcome = game.laid.after(@tool, @stroke)

// The page shows the plan as it would be if the stroke ended now.
pub live preview = if @outcome is :accepted(next) { next } else { game.laid }
pub live has_unlaid_changes = @preview.wires.cables != game.laid.wires.cables
pub live refusal: Refusal? = if @outcome is :refused(why) { why } else { @last_refusal }

// What would bring power to the traced stall. This goes by the cables that are laid, and not by the
// preview, since connecting drops the stroke.
pub live connection = connection_to(@open, game.laid, (try game.traced).post)

task let_go_on_change {
  restart on game.day, game.phase, game.laid

  cancel()
}

pub fn pick_up(chosen: Tool) {
  @tool = chosen
  clear_old_warning()
}

pub fn clear_old_warning() {
  @last_refusal = none
  if @motion == :idle { @obstacle = none }
}

fn target_at(point: Point) -> Target { @motion.target_at(game.tonight, point) }

pub fn press(point: Point) {
  if game.phase != :planning { return }
  @last_refusal = none
  @obstacle = obstacle_at(game.tonight, point)
  @motion = @motion.pressed(target_at(point))
}

pub fn move(point: Point) {
  if @motion == :idle { return }
  @obstacle = obstacle_at(game.tonight, point)
  @motion = @motion.moved(@open, target_at(point))
}

pub fn release() {
  settle(@outcome)
  @motion = @motion.released()
}

pub fn connect() {
  offer = @connection else return
  cancel()
  settle(offer.outcome)
}

fn settle(ending: Outcome) {
  match ending {
    :accepted(next) => game.adopt(next)
    :refused(why) => @last_refusal = why
  }
}

pub fn cancel() {
  @motion = :idle
  @last_refusal = none
  @obstacle = none
}
