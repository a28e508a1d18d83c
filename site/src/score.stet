// How a summer turns into music: how long it lasts, and each brood's note and loudness.
import ./broods { Emergence, longest_term }
import ./closing { Tune }
import ./summers { Summer, Swarm }
import ./woods { Wood }

pub const silent_year_seconds = 0.16

// A closing call follows the chorus. It has a rest at each end, which sets it apart, and lets a
// speaker that started late finish the last note.
pub const closing_seconds = 1.3
const closing_rest_seconds = 0.14

const lowest_hertz = 110.0

// Any notes of a pentatonic scale make a chord, so any broods can sing together.
const scale_semitones: List<Int> = [0, 2, 4, 7, 9]

table lowest_degree(wood: Wood) -> Int {
  :forest  => 0
  :ridge   => 3
  :creek   => 5
  :orchard => 7
}

// This is 0 for no cicadas and about 1 for a million, in equal steps for each tenfold.
pub fn magnitude(count: F64) -> F64 { (count + 1.0).log10() / 6.0 }

pub fn seconds(summer: Summer) -> F64 {
  if summer.swarms.is_empty() { return silent_year_seconds }
  1.2 + 4.3 * magnitude(F64(summer.emerged())).powi(2)
}

// Bigger woods sing deeper, and so do the stronger adults of longer terms.
pub fn hertz(swarm: Swarm) -> F64 {
  degree = lowest_degree(swarm.wood) + (longest_term - swarm.emergence.brood.term) / 2
  semitones = 12 * (degree / scale_semitones.size) + scale_semitones[degree % scale_semitones.size]
  lowest_hertz * (F64(semitones) / 12.0).exp2()
}

// How much of their meal the birds have had, as a summer's `progress` goes from 0 to 1.
pub fn meal_eaten(progress: F64) -> F64 { ease(0.35, 0.7, progress) }

// A brood swells as it emerges, thins as the birds eat, and fades at the summer's end.
pub fn loudness(emergence: Emergence, progress: F64) -> F64 {
  size = magnitude(F64(emergence.brood.size) - F64(emergence.eaten) * meal_eaten(progress))
  (0.4 * size + 0.34 * size.powi(4)) * ease(0.0, 0.22, progress) * ease(1.0, 0.75, progress)
}

// A closing call's notes, in semitones above its brood's own.
pub table notes(tune: Tune) -> List<Int> {
  :rising  => [0, 4, 7]
  :falling => [7, 0]
}

pub proof fn tunes_rise_and_fall() {
  claim notes(:rising) is [low, middle, high] and low < middle < high
  claim notes(:falling) is [high, low] and high > low
}

// How loud one of a tune's notes is, `time` seconds into the call. They take turns, and each fades
// in and out, so that it doesn't click.
pub fn note_loudness(tune: Tune, index: Int, time: F64) -> F64 {
  length = (closing_seconds - 2.0 * closing_rest_seconds) / F64(notes(tune).size)
  progress = (time - closing_rest_seconds) / length - F64(index)
  0.6 * ease(0.0, 0.12, progress) * ease(0.9, 0.65, progress)
}

// Goes smoothly from 0 to 1, as `at` goes from `start` to `end`.
pub fn ease(start: F64, end: F64, at: F64) -> F64 {
  part = ((at - start) / (end - start)).clamp(0.0, 1.0)
  part * part * (3.0 - 2.0 * part)
}
