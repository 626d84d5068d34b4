// What the page needs to draw the takes, which is small enough to send back for every frame.
import ./studio { Notice, Studio }

pub data Label { key number: Int, length: Int, outline: List<Int> }

pub data Progress { length: Int, is_ringing_out: Bool }

// Which take is playing, and how many of its frames have been played.
pub data Place { number: Int, at: Int }

pub data Overview {
  running: Progress? = none,
  listening: Place? = none,
  labels: List<Label> = [],
  discarded: Int? = none,
  saving: List<Int> = [],
  notice: Notice? = none,
}

pub fn Overview.of(studio: Studio) -> Overview {
  Overview {
    running: studio.catcher.running.map(it => Progress {
      length: it.audio.length(),
      is_ringing_out: it.fade_left is not none,
    }),
    listening: studio.monitor.chosen().map(it => Place { number: it.kept.number, at: it.at }),
    labels: studio.shelf.takes.map(it => Label {
      number: it.number,
      length: it.length(),
      outline: it.outline,
    }),
    discarded: studio.shelf.discarded?.number,
    saving: studio.saves.map(it => it.kept.number),
    notice: studio.notice,
  }
}
