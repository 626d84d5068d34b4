// The takes that have been kept, in order.
import ./audio { Audio }
import ./performance { Take }

pub const places = 3

// `discarded` is what Undo would bring back, and `kept` is how many takes there have ever been.
pub type Shelf {
  pub readonly takes: List<Take> = [],
  pub readonly discarded: Take? = none,
  pub readonly kept: Int = 0,
}

pub fn Shelf.new() -> Shelf { Shelf {} }

pub fn Shelf.is_full(self) -> Bool { @takes.size == places }

pub fn Shelf.find(self, number: Int) -> read Take? { @takes.first_where(it => it.number == number) }

pub fn Shelf.add(edit self, take heard: Audio) {
  @kept += 1
  @takes.push(Take(@kept, heard))
}

pub fn Shelf.discard(edit self, number: Int) {
  place = @takes.find_where(it => it.number == number) else return
  @discarded = @takes.remove(place)
}

pub fn Shelf.undo(edit self) {
  back = @discarded.take() else return
  @takes.insert(@takes.find_where(it => it.number > back.number) else @takes.size, back)
}

pub fn Shelf.end_undo(edit self) { @discarded = none }
