// Where the tape has been cut through. A splice is two cut ends that face each other.
//
// Samples are counted here by their indexes, through the loop and on into the offcut.
import ./tape { Serial, full_length }

// Names two samples, whichever way round they lie.
pub type Pair { lower: Serial, higher: Serial }

pub fn Pair.new(one: Serial, other: Serial) -> Pair {
  Pair { lower: min(one, other), higher: max(one, other) }
}

type Index = Int where 0 <= it < full_length

// The sample at index i lies between the edges 2i and 2i + 1.
type Edge = Int where 0 <= it < 2 * full_length

// Where one sample is followed by another.
pub data Joint { before: Index, after: Index }

fn Joint.edges(self) -> [Edge; 2] { [2 * @before + 1, 2 * @after] }

// `parted` is the two samples that the blade came between. The sound runs on from this end to the
// other one from that cut, until either is recorded over.
type End { edge: Edge, parted: Pair? }

// The ends are kept in order, since each head looks for one at every sample.
pub type Splices { ends: List<End> = [] }
  claim @ends.is_sorted_by(end => end.edge)

pub fn Splices.new() -> Splices { Splices {} }

pub fn Splices.is_empty(self) -> Bool { @ends.is_empty() }

// Whether there's one anywhere from the middle of the sample at `first` to that of the `last`.
pub fn Splices.has_between(self, first: Int, last: Int) -> Bool {
  claim result == any end in @ends { 2 * first < end.edge <= 2 * last }

  next = @ends.partition_point(end => end.edge <= 2 * first)
  next < @ends.size and @ends[next].edge <= 2 * last
}

// Cuts through a joint, unless it's a splice already.
pub fn Splices.part(edit self, joint: Joint, parted: Pair) {
  claim every end in old @ends { @ends.has(end) }
  claim every edge in joint.edges() {
    any end in @ends { end.edge == edge }
  }

  for edge in joint.edges() {
    if @ends.any(end => end.edge == edge) { continue }
    @ends.insert(@ends.partition_point(end => end.edge < edge), End { edge, parted })
  }
}

// The two ends of one cut leave no splice when they meet again.
pub fn Splices.rejoin(edit self, joint: Joint) {
  [one, other] = @ends.filter(end => joint.edges().has(end.edge)) else return
  if one.parted is not none and one.parted == other.parted { @remove(joint) }
}

pub fn Splices.remove(edit self, joint: Joint) {
  @ends.retain(end => not joint.edges().has(end.edge))
}

pub fn Splices.record_over(edit self, joint: Joint) {
  for edit end in @ends {
    if joint.edges().has(end.edge) { end.parted = none }
  }
}

// Follows a loop of this length that's renumbered to begin at `start`.
pub fn Splices.rotate(edit self, start: Index, length: Size) {
  proved require start < length <= full_length

  @move(edge => if edge < 2 * length { (edge - 2 * start).floor_mod(2 * length) } else { edge })
}

// Follows the samples from `start` to the end of the loop, as they're turned end for end.
pub fn Splices.turn(edit self, start: Index, length: Size) {
  proved require start < length <= full_length

  @move(edge => if 2 * start <= edge < 2 * length { 2 * (start + length) - 1 - edge } else { edge })
}

fn Splices.move(edit self, moved: fn(Edge) -> Edge) {
  @ends = @ends.map(end => End { ..end, edge: moved(end.edge) }).sorted_by(end => end.edge)
}

// The two have all of these ends between them, and no others.
pub spec fn Splices.is_made_of(self, one: Splices, other: Splices) -> Bool {
  is_permutation(@ends, one.ends + other.ends)
}

// The first has just those of a loop of this length, and the second has the rest.
pub spec fn Splices.is_split_into(self, on_loop: Splices, beyond: Splices, length: Size) -> Bool {
  @is_made_of(on_loop, beyond)
    and every end in on_loop.ends { end.edge < 2 * length }
    and every end in beyond.ends { end.edge >= 2 * length }
}

// Takes out those of the offcut, which come after a loop of this length.
pub fn Splices.split_off(edit self, length: Size) -> Splices {
  Splices { ends: @ends.split_off(@ends.partition_point(end => end.edge < 2 * length)) }
}

pub fn Splices.merge(edit self, other: Splices) {
  @ends = (@ends + other.ends).sorted_by(end => end.edge)
}
