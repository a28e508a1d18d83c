import ./summers { Summer }
import ./support/emerging { swarm }
import ./support/games { after, habit_game, overlap_game }
import ./support/listening { call_heard }

// Whether the two bytes here are this sample, to within one step.
fn has_sample(file: [u8], at: Int, sample: F32) -> Bool {
  written = file.le16(at) else return false
  (F64(i16.wrap(written)) - F64(sample) * 32_767.0).abs() < 1.0
}

test "the chorus has each year's own sound, sample for sample, and nothing more" {
  file = chorus(after(overlap_game))
  swarms = [
    swarm(:orchard, 400, eaten: 60, term: 17, year: 1820),
    swarm(:orchard, 428, eaten: 96, term: 4, year: 1824),
    swarm(:orchard, 1000, eaten: 100, term: 17, year: 1837),
    swarm(:orchard, 500, eaten: 50, term: 13, year: 1837),
  ]

  var at = 44
  for year in 1804..=1837 {
    sound = synth.record(Summer { year, swarms: swarms.filter(it => it.emergence.year == year) })
    for index, left in sound.left {
      expect has_sample(file, at, left) and has_sample(file, at + 2, sound.right[index])
      at += 4
    }
  }

  expect file.size == at and file.le32(4) == u32(at - 8) and file.le32(40) == u32(at - 44)
}

test "the chorus has each commission's call at the end of its year, and no other" {
  set_time_limit(240s)
  (game, expected): (List<Text>, List<Text>) = each(
    (
      ["O 400/17", "O 1,428/17", "O 540/13; O 900/17", ""],
      ["1820 rising", "1850 rising", "1854 falling"],
    ),
    (habit_game(13), ["1820 rising", "1854 rising"]),
  )
  dynasty = after(game)
  file = chorus(dynasty)
  left = file[44..].chunks(4).map(it => F32(i16.wrap(it.le16(0) else panic("cut off"))))

  var heard = List<Text>(), start = 0
  for year in 1804..=dynasty.year {
    end = start + synth.record(summers.summer_of(dynasty, year)).left.size
    call = call_heard(left[start..end])
    if call != "none" { heard.push("{year} {call}") }
    start = end
  }

  expect heard == expected and start == left.size
}

test "the header says that it's plain 16-bit stereo at 44,100 samples a second" {
  bytes = header(1000)
  expect bytes.size == 44 and bytes.starts_with("RIFF")
  expect bytes[8..].starts_with("WAVEfmt ") and bytes[36..].starts_with("data")
  expect [4, 16, 24, 28, 40].filter_map(at => bytes.le32(at)) == [1036, 16, 44_100, 176_400, 1000]
  expect [20, 22, 32, 34].filter_map(at => bytes.le16(at)) == [1, 2, 4, 16]
}
