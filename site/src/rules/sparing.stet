// Which tape the record head is to spare. A flipped sample is spared on its next pass, and only
// then.
//
// Flipping a stretch of still tape back has to leave its sparing as it was, though some of it may
// have been spared already. So a flip is first only noted, and is settled when any tape next passes
// the record head.
import ./splices { Pair }
import ./tape { Sample, Serial, full_length }

// A stretch that has been spliced in flipped, or flipped in place. It's known by its two `ends`.
data Flip { ends: Pair, serials: List<Serial> }

// `is_spared` has the flips that have been settled, by serial.
pub type Sparing {
  unsettled: List<Flip> = [],
  is_spared: List<Bool> = List.filled(full_length, false),
}
  claim @is_spared.size == full_length

pub fn Sparing.new() -> Sparing { Sparing {} }

// Notes that a stretch has been flipped. If that flips it back, the two flips cancel out.
pub fn Sparing.note_or_cancel_flip(edit self, stretch: [Sample]) {
  proved require not stretch.is_empty()

  ends = Pair(stretch[0].serial, stretch[stretch.size - 1].serial)
  if @unsettled.find_where(flip => flip.ends == ends) is some(earlier) {
    @unsettled.remove(earlier)
  } else {
    @unsettled.push(Flip { ends, serials: stretch.map(sample => sample.serial) })
  }
}

// Counts a sample's pass under the record head, and says whether it's spared on this one.
pub fn Sparing.count_pass(edit self, serial: Serial) -> Bool {
  @settle_flips()
  replace(edit @is_spared[serial], false)
}

fn Sparing.settle_flips(edit self) {
  while @unsettled.pop() is some(flip) {
    for serial in flip.serials { @is_spared[serial] = true }
  }
}
