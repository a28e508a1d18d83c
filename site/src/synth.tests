import codec
import sha256
import ./broods { Count }
import ./support/emerging { summer_with, swarm }
import ./support/games { hybrid_game, perfect_game, summer_in }
import ./support/listening { call_heard, last_notes, longest_call }

// These are lengths in samples, of which a second has 44,100. They're written out, and not taken
// from score.stet, so that a slip there is noticed. A chorus's length leaves out any closing call.
const chorus_of_400 = 88_608         // 2.01 seconds
const chorus_of_2_043_750 = 262_656  // 5.96 seconds, for the perfect game's summer of 2024
const closing_call = 57_330          // 1.3 seconds

fn sound_of(swarms: List<Swarm>) -> Recording { record(summer_with(swarms)) }

fn volume(samples: [F32]) -> F64 {
  (math.sum_of(samples, it => F64(it) * F64(it)) / F64(samples.size)).sqrt()
}

test "a year with nobody above ground is silent" {
  recording = sound_of([])
  expect volume(recording.left) == 0.0 and volume(recording.right) == 0.0
}

test "each tenfold of cicadas is louder and lasts longer" {
  var smaller = sound_of([])
  for digits in 1..=6 {
    recording = sound_of([swarm(:ridge, 10.pow(digits))])
    expect volume(recording.left) > volume(smaller.left) and recording.left.size > smaller.left.size
    smaller = recording
  }
}

test "the first game's first summer is twice as strong as one that's too faint" {
  too_faint = 0.0246
  recording = sound_of([swarm(:orchard, 400, eaten: 60, year: 1820)])
  expect volume(recording.left[..chorus_of_400]) >= 2.0 * too_faint
}

test "each doubling of a brood is louder, from 400 to the largest that a wood can hold" {
  var smaller = 0.0
  for doublings in 0..=12 {
    recording = sound_of([swarm(:forest, 400 * 2.pow(doublings))])
    level = volume(recording.left + recording.right)
    expect level > smaller
    smaller = level
  }
}

test "a brood that's all eaten is heard, and then falls silent, in any commission's year too" {
  (year, wood) = each([(1901, Wood.creek)] + Commission.all.map(it => (Int(it.year), it.wood)))
  samples = sound_of([swarm(wood, 5000, eaten: 5000, term: 13, year: year)]).left
  expect volume(samples[..samples.size / 2]) > 0.01
  expect volume(samples[samples.size * 71 / 100..]) == 0.0
}

test "whichever of a summer's broods is the one to survive sings on after the meal" {
  spared = each(0..=5)
  woods: List<Wood> = [:orchard, :orchard, :creek, :ridge, :forest]
  swarms = List.filled_by(woods.size, at => {
    eaten = if at == spared { 0 } else { 100 }
    swarm(woods[at], 100, eaten: eaten, term: 17 - at, is_hybrid: at == 1)
  })

  samples = sound_of(swarms).left
  after_meal = volume(samples[samples.size * 71 / 100..])
  expect if spared < woods.size { after_meal > 0.001 } else { after_meal == 0.0 }
}

// How much of this pitch there is in the samples.
fn strength_at(hertz: F64, samples: [F32]) -> F64 {
  var along = 0.0, across = 0.0
  for at, sample in samples {
    angle = tau * hertz * F64(at) / 44_100.0
    along += F64(sample) * angle.cos()
    across += F64(sample) * angle.sin()
  }

  (along * along + across * across).sqrt() / F64(samples.size)
}

// A singer drifts in pitch, so this listens to a fifth of a second at a time.
fn has_note(recording: Recording, hertz: F64) -> Bool {
  recording.left.chunks(8820).any(part => strength_at(hertz, part) > 0.001)
}

test "broods that emerge together make a chord of their own notes" {
  (deep, high) = (swarm(:forest, 100, term: 17), swarm(:forest, 100, term: 7))
  (has_deep, has_high) = (each(false, true), each(false, true))
  recording = sound_of([deep, high].filter(it => if it == deep { has_deep } else { has_high }))
  expect has_note(recording, 110.0) == has_deep and has_note(recording, 220.0) == has_high
}

test "the largest summer doesn't clip, and has no click at either end" {
  // These are the rooms with every commission met.
  rooms: List<Count> = [6_250, 37_500, 200_000, 2_400_000]
  recording = sound_of(Wood.all.map(wood => swarm(wood, rooms[Int(wood)])))
  for samples in [recording.left, recording.right] {
    expect samples.all(it => it.abs() < 0.95)
    expect samples[0] == 0.0 and samples[samples.size - 1].abs() < 0.001
  }
}

test "the orchard is on the left and the forest on the right" {
  orchard = sound_of([swarm(:orchard, 2000)])
  forest = sound_of([swarm(:forest, 2000)])
  expect volume(orchard.left) > volume(orchard.right)
  expect volume(forest.left) < volume(forest.right)
}

test "a longer term sings deeper" {
  expect score.hertz(swarm(:forest, 9, term: 17)) == 110.0
  expect score.hertz(swarm(:forest, 9, term: 7)) == 220.0
}

// Any change to any sample changes this. The tests below pin the sound with it, so a change that's
// meant to be heard has to give them new fingerprints.
fn fingerprint(samples: [F32]) -> Text {
  var bytes = List<u8>()
  for sample in samples { bytes.put_le32(sample.bits()) }

  codec.hex(sha256.sha256(bytes)[..8])
}

test "a year that has no commission has its known sound, sample for sample" {
  (year, game, expected): (Int, List<Text>, Text) = each(
    (1819, ["O 400/17"], "f8d2140805446763"),
    (1837, ["O 400/17", "O 1,428/17"], "6ec6ccf4572489f4"),
    (1851, hybrid_game, "fef546a48c6ece0f"),
    (1933, perfect_game, "72e27905706c280d"),
  )
  recording = record(summer_in(year, game))
  expect fingerprint(recording.left + recording.right) == expected
}

test "a commission's chorus has its known sound, and its call adds under a second and a half" {
  (year, game, size, expected): (Int, List<Text>, Int, Text) = each(
    (1820, ["O 400/17"], chorus_of_400, "4d6dba2da80465cc"),
    (2024, perfect_game, chorus_of_2_043_750, "03e2e7ce47f9a6ed"),
  )
  recording = record(summer_in(year, game))
  expect fingerprint(recording.left[..size] + recording.right[..size]) == expected
  expect call_heard(recording.left[size..]) == "rising"
    and recording.left.size - size <= longest_call
}

test "a miss adds nothing to its year's sound, if nothing emerged in its wood" {
  expect volume(record(summer_in(1820, ["O 400/16", "O 1,000/5"])).left) == 0.0
  elsewhere = record(summer_in(1820, ["W 400/17"])).left
  expect elsewhere.size == chorus_of_400 and call_heard(elsewhere) == "none"
}

test "each call has its notes, is on its wood's side, and neither clips nor clicks" {
  set_time_limit(120s)
  commission = Commission.all[each(0..10)]
  (survivors, tune) = each((commission.wanted, "rising"), (1, "falling"))
  recording = sound_of([swarm(commission.wood, survivors, year: commission.year)])
  (near, far) = match commission.wood {
    :orchard | :creek => (recording.left, recording.right)
    :ridge | :forest => (recording.right, recording.left)
  }

  expect call_heard(near) == tune and call_heard(far) == tune
  far_notes = last_notes(far)
  for index, note in last_notes(near) {
    expect volume(note) > 1.5 * volume(far_notes[index])
    expect note.all(it => it.abs() < 0.8)
    expect (note[..32] + note[note.size - 32..]).all(it => it.abs() < 0.005)
  }
}

test "the call is in the voice of its wood's brood, whatever its term" {
  (commission, term, hertz) = each(
    (Commission.ninth, 17, 110.0),
    (Commission.ninth, 7, 220.0),
    (Commission.first, 17, 277.2),
    (Commission.first, 1, 880.0),
  )
  caller = swarm(commission.wood, 100, eaten: 60, term: term, year: commission.year)
  samples = sound_of([caller]).left
  expect call_heard(samples) == "falling"

  // The falling call ends on the brood's own note. A singer is a little off it, so this is brief.
  note = last_notes(samples)[1][6000..8205]
  expect strength_at(hertz, note) > 5.0 * strength_at(1.5 * hertz, note)
}

test "the call is in the voice of the brood that survived, and not of a larger one that didn't" {
  samples = record(summer_in(1820, ["O 10/17; O 200/13", "O 51/4"])).left
  expect call_heard(samples) == "falling"

  // These are the Orchard's notes for 17 years and for 4.
  note = last_notes(samples)[1][6000..8205]
  expect strength_at(277.2, note) > 5.0 * strength_at(659.3, note)
}

test "the call stands out after the smallest summer and the largest" {
  smallest = sound_of([swarm(:orchard, 1, year: 1820)]).left
  chorus = volume(smallest[..smallest.size - closing_call])
  expect last_notes(smallest).all(it => volume(it) > 10.0 * chorus)

  // Each note is about as strong as that whole chorus was, and has silence around it.
  summer = summer_in(2024, perfect_game)
  largest = record(summer).right
  expect summer.emerged() == 2_043_750 and call_heard(largest) == "rising"
  expect last_notes(largest).all(it => volume(it) > 0.7 * volume(largest[..chorus_of_2_043_750]))
  expect largest.all(it => it.abs() < 0.95)
}
