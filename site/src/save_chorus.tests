import test_tabs { becomes_true, wait }
import ./speaker { Speaker }
import ./support/games { overlap_game }
import ./support/listening { QuietSpeaker }
import ./support/tabs { open_game }

with test_tabs

test "the saved chorus is sixteen years of exact silence, and then a summer" {
  tab = open_game(overlap_game[..1])
  tab.click("Save the chorus")
  expect becomes_true(10s, () => tab.downloads().size == 1)
  file = tab.downloads()[0]
  expect file.name == "cicadas-1803-1820.wav" and file.body.starts_with("RIFF")
  expect file.body.le32(40) == u32(file.body.size - 44)

  // A silent year has 7,040 samples in each of two channels, of two bytes each.
  summer_start = 44 + 16 * 7040 * 4
  expect file.body[44..summer_start].all(it => it == 0)
  expect file.body[summer_start..summer_start + 20_000].any(it => it != 0)
}

test "a chorus that's saved while the years play has all of them" with Speaker = QuietSpeaker {} {
  tab = open_game(overlap_game[..1])
  tab.click("Hear it all")
  tab.click("Save the chorus")
  wait(1s)
  expect tab.downloads().map(it => it.name) == ["cicadas-1803-1820.wav"]
}
