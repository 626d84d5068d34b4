// The keyboard's layout. Places are measured in white keys from its left edge.
import ../machine/synth { Pitch }

pub const white_keys = 10.0
const black_width = 0.62

// A black key reaches this share of the way down the keyboard.
pub const black_depth = 0.6

// `code` is the computer's key that plays it, and `cap` is what's printed on that.
pub table Key  | pitch: Pitch | code: Str   | cap: Str | middle: F64 | is_black: Bool {
  c            | 60           | "KeyA"      | "A"      | 0.5         | false
  c_sharp      | 61           | "KeyW"      | "W"      | 1.0         | true
  d            | 62           | "KeyS"      | "S"      | 1.5         | false
  d_sharp      | 63           | "KeyE"      | "E"      | 2.0         | true
  e            | 64           | "KeyD"      | "D"      | 2.5         | false
  f            | 65           | "KeyF"      | "F"      | 3.5         | false
  f_sharp      | 66           | "KeyT"      | "T"      | 4.0         | true
  g            | 67           | "KeyG"      | "G"      | 4.5         | false
  g_sharp      | 68           | "KeyY"      | "Y"      | 5.0         | true
  a            | 69           | "KeyH"      | "H"      | 5.5         | false
  a_sharp      | 70           | "KeyU"      | "U"      | 6.0         | true
  b            | 71           | "KeyJ"      | "J"      | 6.5         | false
  high_c       | 72           | "KeyK"      | "K"      | 7.5         | false
  high_c_sharp | 73           | "KeyO"      | "O"      | 8.0         | true
  high_d       | 74           | "KeyL"      | "L"      | 8.5         | false
  high_d_sharp | 75           | "KeyP"      | "P"      | 9.0         | true
  high_e       | 76           | "Semicolon" | ";"      | 9.5         | false
}

pub fn Key.width(self) -> F64 {
  if @is_black { black_width } else { 1.0 }
}

pub fn Key.left(self) -> F64 { @middle - @width() / 2.0 }

pub fn key_for(code: Str) -> Key? { Key.all.first_where(key => key.code == code) }

// `across` and `down` go from 0 to 1 over the keyboard.
pub fn key_at(across: F64, down: F64) -> Key? {
  if not (0.0 <= down <= 1.0) { return none }
  under = Key.all.filter(key => 0.0 <= across * white_keys - key.left() < key.width())
  if down < black_depth and under.first_where(key => key.is_black) is some(black) { return black }
  under.first_where(key => not key.is_black)
}

expect key_at(0.11, 0.3) == some(:c_sharp) and key_at(0.11, 0.7) == some(:d)
expect key_at(0.31, 0.3) == some(:f)
expect key_at(1.01, 0.7) is none and key_at(0.5, -0.1) is none
