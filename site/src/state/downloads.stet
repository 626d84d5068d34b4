// Gathers the parts of a take's file, and hands it to the browser.
import browser
import ../takes/saving { Part }

// The numbers of the takes that have been saved.
pub var saved = Set<Int>()

var gathered: List<Blob> = []

pub fn receive(part: Part) {
  @gathered.push(Blob([Uint8Array(part.bytes)]))
  if not part.is_last { return }
  Files.download(File(@gathered.take(), "take-{part.number}.wav"))
  @saved.add(part.number)
}
