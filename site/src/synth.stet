// Makes a summer's sound, sample by sample. Each brood is a few singers who can be told apart, over
// the hiss of a crowd who can't. One of them may close the year with a call. Nothing else makes any
// sound.
import math { pi, tau }
import random { Rng }
import ./closing { ClosingCall }
import ./commissions { Commission }
import ./score { ease }
import ./summers { Summer, Swarm }
import ./woods { Wood }

pub const sample_rate = 44_100

const sample_seconds = 1.0 / F64(sample_rate)

// Loudness and pitch change slowly, so they're worked out once for each block of samples.
const block_size = 32

pub data Recording { left: List<F32>, right: List<F32> }

pub fn record(summer: Summer) -> Recording {
  claim if summer.swarms.is_empty() { is_silent(result.left) and is_silent(result.right) }

  // Each of the summer's broods is mixed in once, and no other is.
  claim before Recording.add_brood(_, swarm, _) {
    swarm == summer.swarms[Recording.add_brood.calls.size]
  }

  claim Recording.add_brood.calls.size == summer.swarms.size

  // The summer's own call comes after them, once, and a year that has no commission gets none.
  claim before Recording.close_with(_, call, _) {
    closing.call_for(summer) == some(call) and Recording.add_brood.calls.size == summer.swarms.size
  }

  claim Recording.close_with.calls.size == if closing.call_for(summer) is none { 0 } else { 1 }
  claim if every commission: Commission { commission.year != summer.year } {
    Recording.close_with never called
  }

  silence = List.filled(samples_in(score.seconds(summer)), F32(0.0))
  var recording = Recording { left: silence, right: silence }
  var rng = random.new(summer.year)
  for swarm in summer.swarms { recording.add_brood(swarm, edit rng) }
  if closing.call_for(summer) is some(call) { recording.close_with(call, edit rng) }

  Recording { left: recording.left.map(soften), right: recording.right.map(soften) }
}

spec fn is_silent(samples: [F32]) -> Bool {
  every sample in samples { sample == 0.0 }
}

// This is rounded down to whole blocks.
fn samples_in(seconds: F64) -> Int {
  (seconds * F64(sample_rate)).to_int_clamped(0) / block_size * block_size
}

// Bends the loudest peaks, so that no sample reaches the limit of 1 and crackles.
fn soften(sample: F32) -> F32 { sample / (1.0 + sample * sample).sqrt() }

fn Recording.add_brood(edit self, swarm: Swarm, edit rng: Rng) {
  size = score.magnitude(F64(swarm.emergence.brood.size))
  count = (1.0 + 8.0 * size * size).to_int_clamped(1)
  var singers = List.filled_by(count, _ => Singer(swarm, edit rng))
  var crowds = [Crowd(swarm, -0.3, edit rng), Crowd(swarm, 0.3, edit rng)]
  for start in 0..@left.size by block_size {
    loudness = score.loudness(swarm.emergence, F64(start) / F64(@left.size))
    for edit singer in singers { singer.sing(edit self, start, loudness / F64(count).sqrt()) }
    for edit crowd in crowds { crowd.hiss(edit self, start, loudness * size * size) }
  }
}

// One singer calls alone once the chorus is over, so that no summer can drown it out.
fn Recording.close_with(edit self, call: ClosingCall, edit rng: Rng) {
  (chorus_end, length) = (@left.size, samples_in(score.closing_seconds))
  @left.grow_by(length, 0.0)
  @right.grow_by(length, 0.0)

  // It sits in the middle of its wood's plot, and so is further to one side than the chorus.
  pan = (F64(Int(call.caller.wood)) + 0.5) / F64(Wood.all.size)
  var singer = Singer { ..Singer(call.caller, edit rng), pan }
  for index, semitones in score.notes(call.tune) {
    bend = (F64(semitones) / 12.0).exp2()
    for offset in 0..length by block_size {
      level = score.note_loudness(call.tune, index, F64(offset) * sample_seconds)
      singer.buzz(edit self, chorus_end + offset, level * singer.rasp(chorus_end + offset), bend)
    }
  }
}

fn Recording.add(edit self, at: Int, sample: F64, pan: F64) {
  @left[at] += F32(sample * (1.0 - pan))
  @right[at] += F32(sample * pan)
}

// Each wood is heard where it's drawn, from 0 on the left to 1 on the right.
fn pan_near(wood: Wood, offset: F64) -> F64 {
  (0.2 + 0.16 * F64(Int(wood)) + offset).clamp(0.0, 1.0)
}

fn jitter(edit rng: Rng, most: F64) -> F64 { most * (2.0 * rng.float() - 1.0) }

// A cicada clicks its tymbals `hertz` times a second, and each click rings its hollow body at a
// higher `harmonic`. It sings one phrase again and again, and each droops at the end.
type Singer {
  hertz: F64,
  harmonic: F64,
  rasp_hertz: F64,
  phrase_seconds: F64,
  head_start: F64,
  pan: F64,
  phase: F64,
}

fn Singer.new(swarm: Swarm, edit rng: Rng) -> Singer {
  brood = swarm.emergence.brood

  // Hybrids can't agree on a note.
  hertz = score.hertz(swarm) * (1.0 + jitter(edit rng, if brood.is_hybrid { 0.05 } else { 0.006 }))
  Singer {
    hertz,
    harmonic: ((1500.0 + jitter(edit rng, 350.0)) / hertz).ceil(),
    rasp_hertz: 62.0 + jitter(edit rng, 14.0),
    phrase_seconds: (0.2 + 0.08 * F64(brood.term)) * (1.0 + jitter(edit rng, 0.2)),
    head_start: rng.float(),
    pan: pan_near(swarm.wood, jitter(edit rng, 0.2)),
    phase: rng.float(),
  }
}

fn Singer.sing(edit self, edit recording: Recording, start: Int, loudness: F64) {
  time = F64(start) * sample_seconds
  phrase = (time / @phrase_seconds + @head_start).floor_mod(1.0)
  level = loudness * @rasp(start) * ease(0.0, 0.15, phrase) * ease(0.95, 0.78, phrase)
  @buzz(edit recording, start, level, 1.0 - 0.25 * ease(0.72, 0.98, phrase))
}

fn Singer.rasp(self, start: Int) -> F64 {
  time = F64(start) * sample_seconds
  0.7 + 0.3 * (tau * @rasp_hertz * time).sin()
}

// Adds one block of the singer's voice, at `bend` times its own pitch.
fn Singer.buzz(edit self, edit recording: Recording, start: Int, level: F64, bend: F64) {
  step = @hertz * sample_seconds * bend
  for at in start..start + block_size {
    @phase += step
    if @phase >= 1.0 { @phase -= 1.0 }
    ring = (tau * @harmonic * @phase).sin() * (1.0 - @phase)
    hum = (tau * @phase).sin()
    recording.add(at, level * (1.3 * ring + 0.45 * hum), @pan)
  }
}

// The distant crowd is noise through a band-pass filter, whose state is `low` and `band`. The whole
// wood swells and ebbs in time, as real choruses do.
type Crowd { tuning: F64, pan: F64, noise: u32, low: F64 = 0.0, band: F64 = 0.0 }

fn Crowd.new(swarm: Swarm, side: F64, edit rng: Rng) -> Crowd {
  hertz = 5200.0 - 450.0 * F64(Int(swarm.wood)) + jitter(edit rng, 200.0)
  Crowd {
    tuning: 2.0 * (pi * hertz * sample_seconds).sin(),
    pan: pan_near(swarm.wood, side),
    noise: u32.wrap(rng.next()),
  }
}

fn Crowd.hiss(edit self, edit recording: Recording, start: Int, loudness: F64) {
  time = F64(start) * sample_seconds
  level = loudness * (0.22 - 0.11 * (tau * 0.7 * time).cos())
  for at in start..start + block_size {
    // This generator is much quicker than Rng, and good enough for noise.
    @noise = @noise *% 1_664_525 +% 1_013_904_223
    white = 2.0 * F64(@noise) / F64(u32.max_value()) - 1.0
    @low += @tuning * @band
    @band += @tuning * (white - @low - 0.2 * @band)
    recording.add(at, level * @band, @pan)
  }
}
