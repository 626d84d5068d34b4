// The studio as the audio thread keeps it.
import ./errand { Errand }
import ./studio { Studio }

// It's silent until it has taken over from the studio on the page. The browser may ask for sound
// before then, when a take would catch what nobody heard.
pub type Output { pub studio: Studio, has_taken_over: Bool = false }

pub fn Output.new(take studio: Studio) -> Output { Output { studio } }

// This is the very last step, whose block goes to the browser.
pub fn Output.fill(edit self, edit block: [F32]) {
  claim every sample in block { sample.abs() <= 0.5 }

  block.fill(0.0)
  if @has_taken_over { @studio.fill(edit block) }
}

pub fn Output.catch_up(edit self, missed: [Errand]) {
  for errand in missed { errand.run_in_silence(edit @studio) }
}

pub fn Output.take_over(edit self, missed: [Errand]) {
  @catch_up(missed)
  @has_taken_over = true
}
