// Mixes the keyboard and the heads for two speakers.
import ../rules/level { Level, Limiter, Signal, to_signal }
import ./controls { Controls, HeadName, ratio }
import ./easing { eased }
import ./head { Head }

// `faders` has one number for each head, which falls to 0 when that's muted.
pub type Mixer {
  faders: List<F64> = [0.0, 0.0, 0.0],
  volume: F64 = 0.0,
  left: Limiter = Limiter(),
  right: Limiter = Limiter(),
}
  claim @faders.size == 3

pub fn Mixer.new() -> Mixer { Mixer {} }

pub fn Mixer.settle_volume(edit self, controls: Controls) { @volume = ratio(controls.volume) }

spec fn Mixer.echo(self, name: HeadName, heads: [Head]) -> F64 {
  require heads.size >= 3

  F64(heads[Int(name)].level) * @faders[Int(name)]
}

// What the two limiters are given: the keyboard, and each head through its own fader.
spec fn Mixer.signals(self, note: F64, heads: [Head]) -> (Signal, Signal) {
  require heads.size >= 3

  (one, two, three) = (@echo(:one, heads), @echo(:two, heads), @echo(:three, heads))
  left = note + one * HeadName.one.left + two * HeadName.two.left + three * HeadName.three.left
  right = note + one * HeadName.one.right + two * HeadName.two.right + three * HeadName.three.right
  (to_signal(left * @volume), to_signal(right * @volume))
}

fn reined(limiter: Limiter, signal: Signal) -> Level {
  var working = limiter
  working.rein(signal)
}

pub fn Mixer.mix(edit self, note: F64, heads: [Head], controls: Controls) -> (Level, Level) {
  claim result.0 == reined(old @left, @signals(note, heads).0)
  claim result.1 == reined(old @right, @signals(note, heads).1)
  claim identical(@volume, eased(old @volume, ratio(controls.volume), 0.01))

  // Each fader follows its own head's switch, and once it's down, it stays down while that's off.
  claim every name: HeadName {
    (before, is_on) = ((old @faders)[Int(name)], controls.head(name).is_on)
    identical(@faders[Int(name)], eased(before, if is_on { 1.0 } else { 0.0 }, 0.005))
      and if before == 0.0 and not is_on { @echo(name, heads) == 0.0 }
  }

  var left = note, right = note
  for i, name in HeadName.all {
    @faders[i] = eased(@faders[i], if controls.head(name).is_on { 1.0 } else { 0.0 }, 0.005)
    echo = F64(heads[i].level) * @faders[i]
    left += echo * name.left
    right += echo * name.right
  }

  @volume = eased(@volume, ratio(controls.volume), 0.01)
  (@left.rein(to_signal(left * @volume)), @right.rein(to_signal(right * @volume)))
}
