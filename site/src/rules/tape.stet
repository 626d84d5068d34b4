// A loop of tape, which moves past a record head, and can be cut and spliced.
import ./level { Level }
import ./sparing { Sparing }
import ./splices { Joint, Pair, Splices }

// At normal speed, this many samples pass a head each second.
pub const sample_rate = 32_000

// A fresh loop lasts 4.8 seconds, which is two bars at 100 beats a minute.
pub const full_length = 153_600

// A loop of less than 2.7 seconds wouldn't fit round the two wheels.
pub const least_length = 86_400

// What a sample's mark looks like: which note is loudest in it, and how often it has been copied.
pub data Ink { note: Int = 0, age: Int = 0 }

// A sample's place on the fresh loop, which stays with it wherever it's spliced.
pub type Serial = Int where 0 <= it < full_length

// It holds its ink as two numbers, since flat records are much quicker to send to the audio thread.
pub data Sample { level: Level = 0, note: Int = 0, age: Int = 0, serial: Serial }

pub fn Sample.ink(self) -> Ink { Ink { note: @note, age: @age } }

// `at` is the sample that's under the record head. It goes up as the tape runs forward.
// `offcut` is the stretch that's on the splicing block, and is empty if there's none. It came from
// between the last of the samples and the first.
// `splices` has the offcut's too, as they lay when it was cut.
// `passed` is only for proofs. It has the `at` of each sample that has come under the record head.
pub type Tape {
  pub readonly samples: List<Sample>,
  pub readonly at: Int = 0,
  pub readonly offcut: List<Sample> = [],
  pub readonly is_flipped: Bool = false,
  pub readonly splices: Splices = Splices(),
  sparing: Sparing = Sparing(),
  pub readonly passed: ProofOnly<List<Int>> = proof_only([]),
}
  claim 0 <= @at < @samples.size
  claim least_length <= @samples.size and @samples.size + @offcut.size <= full_length

pub spec fn Tape.is_fresh(self) -> Bool {
  @length() == full_length
    and @offcut.is_empty()
    and every i, sample in @samples { sample.level == 0 and sample.serial == i }
}

pub fn Tape.new() -> Tape {
  claim result.is_fresh()

  Tape { samples: List.filled_by(full_length, serial => Sample { serial }) }
}

pub fn Tape.length(self) -> Int { @samples.size }

// The sample that has traveled `distance` samples since it passed the record head.
pub fn Tape.beneath(self, distance: Int) -> read Sample {
  @samples[(@at - distance).floor_mod(@length())]
}

// Whether there's a splice anywhere between the samples at these two distances.
pub fn Tape.has_splice(self, near: Int, far: Int) -> Bool {
  if @splices.is_empty() { return false }
  first = (@at - far).floor_mod(@length())
  (last, end) = (first + far - near, @length() - 1)
  @splices.has_between(first, min(last, end))
    or (last > end and @splices.has_between(-1, min(last - @length(), end)))
}

pub type Direction = forward | backward

// Which way round the tape lies from `far` to `near`, or none if there's a splice between them.
pub fn Tape.grain(self, near: Int, far: Int) -> Direction? {
  if @has_splice(near, far) { none } else { grain_at(@samples, (@at - far).floor_mod(@length())) }
}

// The same for the offcut, from one of its indexes to another.
pub fn Tape.offcut_grain(self, first: Int, last: Int) -> Direction? {
  start = @length() + if @is_flipped { @offcut.size - 1 - last } else { first }
  if @splices.has_between(start, start + last - first) { none } else { grain_at(@offcut, first) }
}

fn grain_at(samples: [Sample], index: Int) -> Direction {
  fall = samples[index].serial - samples[(index + 1) % samples.size].serial
  if fall.floor_mod(full_length) == 1 { :backward } else { :forward }
}

fn Tape.joint_before(self, index: Int) -> Joint {
  Joint { before: (index - 1).floor_mod(@length()), after: index.floor_mod(@length()) }
}

// Cuts through the tape just before the sample at `index`, and moves nothing.
fn Tape.part_before(edit self, index: Int) {
  claim identical(self, Tape { ..old self, splices: @splices })

  joint = @joint_before(index)
  @splices.part(joint, Pair(@samples[joint.before].serial, @samples[joint.after].serial))
}

// Moves the tape by one sample.
pub fn Tape.step(edit self, direction: Direction) {
  spec moved = if direction is :forward { 1 } else { -1 }
  claim identical(self, Tape { ..old self, at: @at, passed: @passed })
  claim @passed == old @passed + [@at]
  claim every distance in 0..@length() {
    @beneath(distance + moved) == (old self).beneath(distance)
  }

  last = @length() - 1
  @at = match direction {
    :forward => if @at == last { 0 } else { @at + 1 }
    :backward => if @at == 0 { last } else { @at - 1 }
  }

  @passed = proof_only(@passed + [@at])
}

// Counts a pass of the sample that's under the record head, and says whether it's spared on this
// one. Flipping back no longer cancels the sparing of any earlier flip.
pub fn Tape.count_pass(edit self) -> Bool {
  claim identical(self, Tape { ..old self, sparing: @sparing })

  @sparing.count_pass(@samples[@at].serial)
}

// Records over the sample that's under the record head, and no other.
pub fn Tape.record(edit self, level: Level, ink: Ink) {
  claim @at == old @at and @length() == old @length() and @offcut == old @offcut
  claim @beneath(0)
    == Sample { level, note: ink.note, age: ink.age, serial: old @beneath(0).serial }
  claim every i in 0..@length() { i == @at or @samples[i] == (old @samples)[i] }

  if @has_splice(-1, 1) {
    for index in @at..=@at + 1 { @splices.record_over(@joint_before(index)) }
  }

  // Writing a field at a time leaves no garbage for the audio thread to collect.
  edit sample = @samples[@at]
  sample.level = level
  sample.note = ink.note
  sample.age = ink.age
}

// Takes away any splice that has just passed the record head, which has left no step in it.
pub fn Tape.heal(edit self) {
  claim identical(self, Tape { ..old self, splices: @splices })

  if @has_splice(0, 1) { @splices.remove(@joint_before(@at)) }
}

// All that running may do to a tape. Every sample keeps its place in the loop, one is recorded over
// only if it has come under the record head meanwhile, and the splicing block is left alone.
pub spec fn Tape.has_only_run_since(self, before: Tape) -> Bool {
  @offcut == before.offcut
    and @is_flipped == before.is_flipped
    and @length() == before.length()
    and @passed.size >= before.passed.size
    and @passed[..before.passed.size] == before.passed
    and every i in 0..@length() { @samples[i].serial == before.samples[i].serial }
    and every i in 0..@length() {
      @samples[i] == before.samples[i] or @passed[before.passed.size..].has(i)
    }
}

// The whole loop in playing order, if it were opened just after the sample at `distance`.
spec fn Tape.opened_at(self, distance: Int) -> [Sample] {
  start = (@at - distance + 1).floor_mod(@samples.size)
  @samples[start..] + @samples[..start]
}

// Renumbers the samples so that the one at `distance` is the last. Nothing moves on the deck.
fn Tape.open_at(edit self, distance: Int) {
  require 1 <= distance <= @length()
  claim @samples == (old self).opened_at(distance)
  claim is_permutation(@samples, old @samples)
  claim identical(self, Tape { ..old self, samples: @samples, at: distance - 1, splices: @splices })
  claim every place in 0..@length() { @beneath(place) == (old self).beneath(place) }

  start = (@at - distance + 1).floor_mod(@length())
  @samples.rotate_left(start)
  @splices.rotate(start, @length())
  @at = distance - 1
}

// The tape from `near` up to `far`, which are distances from the record head.
pub data Stretch { near: Size, far: Size }

// Cuts through the tape at both ends of a stretch, and renumbers the samples so that it comes last.
// It gives the index at which the stretch then starts. Nothing moves on the deck.
fn Tape.open_stretch(edit self, stretch: Stretch) -> Size {
  proved require 0 < stretch.near < stretch.far <= @length()

  @open_at(stretch.near)
  start = @length() - (stretch.far - stretch.near)
  @part_before(0)
  @part_before(start)
  start
}

// Whether a loop of this length has the stretch, and would still fit its wheels without it.
pub fn can_spare(length: Size, stretch: Stretch) -> Bool {
  0 < stretch.near < stretch.far <= length and length - (stretch.far - stretch.near) >= least_length
}

pub fn Tape.can_cut(self, stretch: Stretch) -> Bool {
  @offcut.is_empty() and can_spare(@length(), stretch)
}

// As it looks on the deck: the offcut is what lay in the stretch, in playing order. The tape before
// the stretch hasn't moved, and the tape after it has closed the gap.
pub spec fn Tape.is_cut_from(self, before: Tape, stretch: Stretch) -> Bool {
  size = stretch.far - stretch.near
  @offcut.size == size
    and @length() == before.length() - size
    and every i in 0..size { @offcut[i] == before.beneath(stretch.far - 1 - i) }
    and every place in 0..stretch.near { @beneath(place) == before.beneath(place) }
    and every place in stretch.near..@length() { @beneath(place) == before.beneath(place + size) }
}

// Moves a stretch to the splicing block, and joins the loop up without it. It does nothing while
// the block is in use, since that would lose an offcut that nobody threw away.
pub fn Tape.cut(edit self, stretch: Stretch) {
  spec is_allowed = old @offcut.is_empty() and can_spare(old @length(), stretch)
  claim never panics
  claim is_permutation(@samples + @offcut, old @samples + old @offcut)
  claim if is_allowed {
    @samples + @offcut == (old self).opened_at(stretch.near)
      and @offcut.size == stretch.far - stretch.near
      and @at == stretch.near - 1
  } else {
    identical(self, old self)
  }

  claim if is_allowed { @is_cut_from(old self, stretch) }

  if not @can_cut(stretch) { return }
  start = @open_stretch(stretch)
  @offcut = @samples.split_off(start)
  @splices.rejoin(@joint_before(0))
  @is_flipped = false
}

pub spec fn Tape.has_loop_of(self, other: Tape) -> Bool {
  @samples == other.samples and @at == other.at
}

// Turns the offcut end for end.
pub fn Tape.flip(edit self) {
  claim @offcut == (old @offcut).reversed()
  claim @samples == old @samples and @at == old @at

  if @offcut.is_empty() { return }
  @offcut.reverse()
  @is_flipped = not @is_flipped
}

// Returns the offcut to the join that it was cut from, wherever that has got to.
pub fn Tape.splice_back(edit self) {
  claim @samples == old @samples + old @offcut and @offcut.is_empty() and @at == old @at

  if @offcut.is_empty() { return }
  @append_offcut()
}

fn Tape.append_offcut(edit self) {
  proved require not @offcut.is_empty()

  start = @length()
  @part_before(0)
  @samples.append(@offcut.take())
  @join_from(start, is_turned: @is_flipped)
}

// Finishes putting in the last of the loop's samples, from `start` on.
fn Tape.join_from(edit self, start: Size, is_turned: Bool) {
  proved require start < @length()
  claim identical(self, Tape { ..old self, splices: @splices, sparing: @sparing })

  if is_turned {
    @splices.turn(start, @length())
    @sparing.note_or_cancel_flip(@samples[start..])
  }

  @splices.rejoin(@joint_before(0))
  @splices.rejoin(@joint_before(start))
}

// As it looks on the deck: the offcut lies from `distance` on. The tape before it hasn't moved, and
// the tape after it has made room.
pub spec fn Tape.is_spliced_from(self, before: Tape, distance: Int) -> Bool {
  size = before.offcut.size
  0 <= distance <= before.length()
    and @offcut.is_empty()
    and @length() == before.length() + size
    and every place in 0..distance { @beneath(place) == before.beneath(place) }
    and every i in 0..size { @beneath(distance + size - 1 - i) == before.offcut[i] }
    and every place in distance..before.length() { @beneath(place + size) == before.beneath(place) }
}

// Splices the offcut in at another place, so that it starts `distance` from the record head.
pub fn Tape.splice_at(edit self, distance: Int) {
  require 1 <= distance <= @length()
  claim is_permutation(@samples, old @samples + old @offcut)
  claim @is_spliced_from(old self, distance)
  claim if old @offcut.is_empty() {
    identical(self, old self)
  } else {
    @samples == (old self).opened_at(distance) + old @offcut and @at == distance - 1
  }

  // Opening the loop would lose the join of an offcut that may yet be taken back.
  if @offcut.is_empty() { return }
  @open_at(distance)
  @append_offcut()
}

// There's only one blade on the deck while the block is in use.
pub fn Tape.can_flip_in_place(self, stretch: Stretch) -> Bool {
  @offcut.is_empty() and 0 < stretch.near < stretch.far <= @length()
}

// Where the tape at a place goes when the stretch is turned end for end.
spec fn Stretch.opposite(self, place: Int) -> Int {
  if @near <= place < @far { @near + @far - 1 - place } else { place }
}

// As it looks on the deck: the stretch lies end for end, and no other tape has moved.
pub spec fn Tape.is_flipped_from(self, before: Tape, stretch: Stretch) -> Bool {
  @length() == before.length()
    and every place in 0..@length() { @beneath(place) == before.beneath(stretch.opposite(place)) }
}

// Turns a stretch end for end where it lies. Like a cut, that opens the loop at the stretch, unless
// it `keeps_join` for an offcut that may yet be taken back.
pub fn Tape.flip_in_place(edit self, stretch: Stretch, keeps_join: Bool = false) {
  spec is_allowed = old @offcut.is_empty() and 0 < stretch.near < stretch.far <= old @length()
  claim never panics
  claim is_permutation(@samples, old @samples)
  claim @offcut == old @offcut and @is_flipped == old @is_flipped
  claim if is_allowed { @is_flipped_from(old self, stretch) } else { identical(self, old self) }

  // The same two samples still meet at the join, unless a blade fell right on it.
  spec ends = (old @samples.first(), old @samples.last())
  claim if keeps_join and old @at + 1 != stretch.near and old @at + 1 != stretch.far {
    ends == (@samples.first(), @samples.last()) or ends == (@samples.last(), @samples.first())
  }

  if not @can_flip_in_place(stretch) { return }
  Stretch { near, far } = stretch
  join = @at + 1
  @turn(stretch)
  if keeps_join {
    @open_at(if near < join < far { near + far - join } else { join })
  }
}

fn Tape.turn(edit self, stretch: Stretch) {
  proved require 0 < stretch.near < stretch.far <= @length()
  claim is_permutation(@samples, old @samples) and @is_flipped_from(old self, stretch)
  claim @offcut == old @offcut and @is_flipped == old @is_flipped and @passed == old @passed

  start = @open_stretch(stretch)
  spec opened = self
  @samples[start..].reverse()
  prove @is_flipped_from(opened, stretch)
  @join_from(start, is_turned: true)
}

// An offcut that has been thrown away, with the splices that go with it.
pub type Scrap { pub readonly samples: List<Sample>, splices: Splices }

pub fn Tape.throw_away(edit self) -> Scrap {
  claim result.samples == old @offcut
  claim identical(self, Tape { ..old self, offcut: [], splices: @splices })
  claim (old @splices).is_split_into(@splices, result.splices, @length())

  Scrap { samples: @offcut.take(), splices: @splices.split_off(@length()) }
}

// Returns to the block what was last thrown away.
pub fn Tape.take_back(edit self, take scrap: Scrap) {
  proved require @offcut.is_empty() and @length() + scrap.samples.size <= full_length
  claim identical(self, Tape { ..old self, offcut: scrap.samples, splices: @splices })
  claim @splices.is_made_of(old @splices, scrap.splices)

  @splices.merge(scrap.splices)
  @offcut = take scrap.samples
}

pub proof fn flipping_twice_restores(tape: Tape) { claim identical(flipped_twice(tape), tape) }

spec fn flipped_twice(tape: Tape) -> Tape {
  var changed = tape
  changed.flip()
  changed.flip()
  changed
}

// Flipping a stretch in place twice leaves every sample where it was on the deck.
pub fn flip_in_place_twice(edit tape: Tape, stretch: Stretch, keeps_join: Bool) {
  claim tape.length() == old tape.length()
  claim every place in 0..tape.length() { tape.beneath(place) == (old tape).beneath(place) }

  tape.flip_in_place(stretch, keeps_join: keeps_join)
  spec once = tape
  tape.flip_in_place(stretch, keeps_join: keeps_join)
  if tape.can_flip_in_place(stretch) {
    prove every place in 0..tape.length() { tape.beneath(place) == (old tape).beneath(place) } by {
      went_opposite(once, old tape, stretch, stretch.opposite(place))
    }
  }
}

proof fn went_opposite(after: Tape, before: Tape, stretch: Stretch, place: Int) {
  require after.is_flipped_from(before, stretch) and 0 <= place < after.length()
  claim after.beneath(place) == before.beneath(stretch.opposite(place))
}

// Cutting a stretch and splicing it straight back leaves every sample where it was on the deck.
pub proof fn splicing_undoes_cutting(tape: Tape, stretch: Stretch, distance: Int) {
  require tape.offcut.is_empty() and 0 <= distance < tape.length()
  claim cut_and_spliced(tape, stretch).beneath(distance) == tape.beneath(distance)
}

fn cut_and_spliced(tape: Tape, stretch: Stretch) -> Tape {
  var changed = tape
  changed.cut(stretch)
  changed.splice_back()
  changed
}
