// Where the two blades are. They're kept as shares of the loop, so they're on it at any length.
import ../machine/snapshot { mark_length }
import ../rules/tape { Stretch, can_spare, full_length, least_length }

// The tape reaches the first blade before the second.
pub table Blade | label: Str {
  first         | "First blade"
  second        | "Second blade"
}

// These are all in ten-thousandths of the loop. The widest gap is one that a fresh loop can spare.
const whole = 10_000
const narrowest = 200
const widest = 4300

pub type Blades { first: Int, second: Int }
  claim narrowest <= @first and @second <= whole - narrowest
  claim narrowest <= @second - @first <= widest

// They begin on the far side of the loop from the heads, a quarter of it apart.
pub fn Blades.new() -> Blades { Blades { first: 5333, second: 7833 } }

// A blade pushes the other one ahead of it, or tows it behind.
pub fn Blades.move(edit self, blade: Blade, distance: Int, length: Int) {
  share = distance * whole / length
  match blade {
    :first => {
      @first = share.clamp(narrowest, whole - 2 * narrowest)
      @second = @second.clamp(@first + narrowest, @first + widest)
    }
    :second => {
      @second = share.clamp(2 * narrowest, whole - narrowest)
      @first = @first.clamp(@second - widest, @second - narrowest)
    }
  }
}

pub fn Blades.stretch(self, length: Int) -> Stretch {
  require least_length <= length <= full_length

  // Both blades are on the loop and in order, so a splice at the first always has a place to go.
  claim 0 < result.near < result.far <= length

  // Each is within half a mark of its share of the loop.
  claim (result.near - @first * length / whole).abs() <= mark_length / 2
  claim (result.far - @second * length / whole).abs() <= mark_length / 2

  // Wherever they are, a fresh loop can be cut, and one that's called too short can't.
  claim if length == full_length { can_spare(length, result) }
  claim if is_too_short(length) { not can_spare(length, result) }

  Stretch { near: distance_of(@first, length), far: distance_of(@second, length) }
}

// Whether the loop can't spare even the fewest marks that ever lie between the blades.
pub fn is_too_short(length: Int) -> Bool {
  length - narrowest * length / whole / mark_length * mark_length < least_length
}

// Cutting a whole number of marks leaves the rest evenly spaced.
fn distance_of(share: Int, length: Int) -> Int {
  (share * length / whole + mark_length / 2) / mark_length * mark_length
}
