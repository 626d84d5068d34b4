// The blades, and what can be done with them just now.
import ../drawing/blades { Blade, Blades }
import ./engine

var blades = Blades()

pub live stretch = @blades.stretch(engine.seen.length)

pub fn move_blade(blade: Blade, to: Int) { @blades.move(blade, to, engine.seen.length) }
