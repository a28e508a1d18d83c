// A speaker for tests, and an ear that picks out a closing call.
import ../speaker { Speaker }
import ../synth

// `sounds` is how many recordings have been started since it was last stopped.
pub data QuietSpeaker { sounds: Int = 0 }

pub QuietSpeaker is Speaker {
  fn wake(self) {}

  fn play(edit self, _recording: synth.Recording) { @sounds += 1 }

  fn stop(edit self) { @sounds = 0 }
}

// A second and a half, at 44,100 samples a second. A closing call has to fit in this.
pub const longest_call = 66_150

// The stretches of sound that have silence on both sides, where a closing call would be.
pub fn last_notes(samples: [F32]) -> List<List<F32>> {
  gap = 400  // This many samples of silence, about a hundredth of a second, end a note.
  var notes = List<List<F32>>(), start: Int? = none, quiet = 0
  for at in max(samples.size - longest_call, 0)..samples.size {
    if samples[at] != 0.0 and quiet >= gap { start = at }
    quiet = if samples[at] == 0.0 { quiet + 1 } else { 0 }
    if quiet == gap and start is some(first) { notes.push(samples[first..=at - gap]) }
  }

  notes
}

// How often the wave rises through zero, which goes up with its pitch.
fn crossing_rate(note: [F32]) -> F64 {
  var crossings = 0
  for at in 1..note.size {
    if note[at - 1] < 0.0 and note[at] >= 0.0 { crossings += 1 }
  }

  F64(crossings) / F64(note.size)
}

// Tells from the samples alone which call they end with. Each step has to be about a tone or more.
pub fn call_heard(samples: [F32]) -> Text {
  match last_notes(samples).map(it => crossing_rate(it)) {
    [low, middle, high] if 1.1 * low < middle and 1.1 * middle < high => "rising"
    [high, low] if high > 1.1 * low => "falling"
    else => "none"
  }
}
