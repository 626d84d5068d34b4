// Mixes the keyboard and the heads for two speakers.
import ../rules/level { Level, Limiter, to_signal }
import ./controls { Controls, HeadName, ratio }
import ./easing { eased }
import ./head { Head }

// `faders` has one number for each head, which falls to 0 when that's muted.
pub type Mixer {
  faders: List<F64> = [0.0, 0.0, 0.0],
  volume: F64 = 0.0,
  left: Limiter = Limiter(),
  right: Limiter = Limiter(),
}

pub fn Mixer.new() -> Mixer { Mixer {} }

pub fn Mixer.mix(edit self, note: F64, heads: [Head], controls: Controls) -> (Level, Level) {
  var left = note, right = note
  for i, name in HeadName.all {
    @faders[i] = eased(@faders[i], if controls.head(name).is_on { 1.0 } else { 0.0 }, 0.005)
    echo = F64(heads[i].level) * @faders[i]
    left += echo * name.left
    right += echo * name.right
  }

  @volume = eased(@volume, ratio(controls.volume), 0.01)
  (@left.rein(to_signal(left * @volume)), @right.rein(to_signal(right * @volume)))
}
