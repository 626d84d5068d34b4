// Where the tape has been cut through. The order of its samples can't tell, since two ends that
// were once neighbors may be joined again after one of them has been recorded over.
import ./tape { Serial, full_length }

// A splice is named by the serial of the sample that came before it on the fresh loop, which no
// later edit changes. They're kept in order, since each head looks for one at every sample.
pub type Splices { serials: List<Serial> = [] }
  claim @serials.is_sorted()

pub fn Splices.new() -> Splices { Splices {} }

pub fn Splices.add(edit self, serial: Serial) {
  claim is_permutation(@serials, old @serials + [serial])

  @serials.insert(@serials.partition_point(other => other < serial), serial)
}

// Whether there's one in the `span` samples that followed `start` round the fresh loop.
pub fn Splices.has_within(self, start: Serial, span: Int) -> Bool {
  claim result == any serial in @serials { (serial - start).floor_mod(full_length) < span }

  if @serials.is_empty() { return false }
  next = @serials[@serials.partition_point(serial => serial < start) % @serials.size]
  (next - start).floor_mod(full_length) < span
}
