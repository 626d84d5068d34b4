// Where the player has put the playback heads.
import ../machine/controls { HeadName, fit }
import ./engine
import ./takes

// A head that a cut has pushed along goes back to its place when the loop is longer again.
pub fn distance(name: HeadName) -> Int {
  fit(engine.controls.head(name).distance, engine.seen.length)
}

pub fn move(name: HeadName, to: Int) {
  takes.stop_listening()
  fitted = fit(to, engine.seen.length)
  engine.adjust((edit it) => it.head(name).distance = fitted)
}

pub fn feed_back(name: HeadName) {
  takes.stop_listening()
  engine.adjust((edit it) => it.source = name)
}

pub fn toggle(name: HeadName) {
  engine.adjust((edit it) => it.head(name).is_on = not it.head(name).is_on)
}
