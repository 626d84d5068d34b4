// The takes that have been kept, in order.
import ./audio { Audio }
import ./performance { Take }

pub const places = 3

// `discarded` is what Undo would bring back, and `kept` is how many takes there have ever been.
pub type Shelf {
  pub readonly takes: List<Take> = [],
  pub readonly discarded: Take? = none,
  pub readonly kept: Int = 0,
}
  claim @takes.size + (if @discarded is none { 0 } else { 1 }) <= 3

  // The takes are in order, no two have the same number, and the next number is new.
  claim every i, later in @takes {
    later.number <= @kept and every j in 0..i { @takes[j].number < later.number }
  }

  claim if @discarded is some(gone) {
    gone.number <= @kept and every it in @takes { it.number != gone.number }
  }

// A discarded take has a place for as long as it can come back.
pub spec fn Shelf.has_room(self) -> Bool {
  @takes.size + (if @discarded is none { 0 } else { 1 }) < places
}

pub fn Shelf.new() -> Shelf { Shelf {} }

pub fn Shelf.is_full(self) -> Bool { @takes.size == places }

pub fn Shelf.find(self, number: Int) -> read Take? { @takes.first_where(it => it.number == number) }

pub fn Shelf.add(edit self, take heard: Audio) {
  proved require @has_room()
  claim @kept == old @kept + 1 and @takes.size == old @takes.size + 1
  claim identical(@takes[..old @takes.size], old @takes[..])
    and identical(@discarded, old @discarded)
  claim @takes.last() is some(added)
    and added.number == @kept
    and identical(added.heard.value, heard)

  @kept += 1
  @takes.push(Take(@kept, heard))
}

pub fn Shelf.discard(edit self, number: Int) {
  claim @kept == old @kept

  place = @takes.find_where(it => it.number == number) else return
  @discarded = @takes.remove(place)
}

pub fn Shelf.undo(edit self) {
  claim @kept == old @kept

  back = @discarded.take() else return
  @takes.insert(@takes.find_where(it => it.number > back.number) else @takes.size, back)
}

pub fn Shelf.end_undo(edit self) {
  claim @kept == old @kept

  @discarded = none
}

// Undo puts the very same take back in its place. This is only proved, and never runs.
pub fn undo_restores_take(edit shelf: Shelf, number: Int) {
  require shelf.takes.any(it => it.number == number)
  claim identical(shelf.takes, old shelf.takes)

  shelf.discard(number)
  shelf.undo()
}
