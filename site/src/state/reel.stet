// The player's hand on the reel.
import math { pi, tau }
import ../drawing/track { Point, radius, reel_center, turn_toward, units_per_sample }
import ../machine/controls { Hand }
import ./engine

// This close to the spindle, a tiny move is a wild change of angle, and is ignored.
const spindle_radius = 15.0

var is_gripped = false

// The keys that are braking or pushing, of which the latest wins.
var leans: List<Hand> = []

pub fn set_gripped(gripped: Bool) {
  @is_gripped = gripped
  tell_machine()
}

pub fn set_leaning(lean: Hand, is_down: Bool) {
  @leans.retain(other => other != lean)
  if is_down { @leans.push(lean) }
  tell_machine()
}

pub fn stop_leaning() {
  @leans.clear()
  tell_machine()
}

fn tell_machine() {
  hand: Hand = if @is_gripped { :holding } else { @leans.last() else :off }
  engine.adjust((edit it) => it.hand = hand)
}

pub fn turn(from: Point, to: Point) {
  claim before engine.send(command) { command is :turn_reel(_) }

  if is_on_spindle(from) or is_on_spindle(to) { return }
  change = turn_toward(to, reel_center) - turn_toward(from, reel_center)
  shortest = (change + pi).floor_mod(tau) - pi
  engine.send(:turn_reel(shortest * radius / units_per_sample))
}

fn is_on_spindle(point: Point) -> Bool {
  (point.x - reel_center.x).hypot(point.y - reel_center.y) < spindle_radius
}
