import test_tabs { becomes_true, css, open_tab, wait }
import ./support/games { four_woods_game, hybrid_game, overlap_game, summer_in }
import ./support/listening { QuietSpeaker }
import ./support/tabs { open_game, saved_text, slide_to, text_of }

with test_tabs, Speaker = QuietSpeaker {}

// The seconds that each sound lasted, which tell how many sang: 2.01 for 400, and 1.89 for 250.
// A closing call adds 1.3, so the 400 of 1820 last 3.31.
fn heard() -> List<Text> {
  Speaker.play.calls.map(it => (F64(it.args.recording.left.size) / 44_100.0).to_fixed(2))
}

test "sixteen years pass in silence, and the seventeenth is heard" {
  tab = open_game([])
  tab.click("Bury 400 eggs")
  wait(2500ms)
  expect text_of(tab, "#nymphs") == "400" and text_of(tab, "#record") == "0"
  expect heard().is_empty()
  wait(100ms)
  expect text_of(tab, "#nymphs") == "0" and text_of(tab, "#record") == "340"
  wait(1m)
  expect heard() == ["3.31"] and tab.is_enabled("Bury 1,428 eggs")
}

test "a brood that's still underground isn't heard with one that has emerged" {
  tab = open_game([])
  tab.click("Add a cycle in Orchard")
  slide_to(tab, :orchard, 250, cycle: 2)
  tab.click("Bury 400 eggs")
  wait(1m)
  expect heard() == ["1.89"] and text_of(tab, "#nymphs") == "150"
}

test "a double click buries one generation, and the plan is locked while it plays" {
  tab = open_game([])
  tab.double_click("Bury 400 eggs")
  expect tab.is_disabled(css("#bury")) and tab.is_disabled("Eggs in Orchard")
  wait(1m)
  expect heard() == ["3.31"]
}

test "skipping cuts the sound short, and gives the same eggs" {
  tab = open_game([])
  tab.click("Bury 400 eggs")
  wait(3s)
  stops = Speaker.stop.calls.size
  tab.click("Skip")
  expect Speaker.stop.calls.size == stops + 1 and tab.is_enabled("Bury 1,428 eggs")
}

test "a reload in the middle of a term loses nothing" {
  tab = open_game([])
  tab.click("Bury 400 eggs")
  wait(1s)
  tab.reload()
  expect tab.is_enabled("Bury 1,428 eggs")
}

test "the sound stays off once it's turned off" {
  tab = open_game([])
  tab.click("Sound")
  tab.reload()
  tab.click("Bury 400 eggs")
  wait(6s)
  expect heard().is_empty() and tab.is_enabled("Bury 1,428 eggs")
}

test "hearing it all plays each summer again, and keeps the plan that was being made" {
  tab = open_game(overlap_game)
  tab.click("5 years in Orchard")
  tab.click("Hear it all")
  expect text_of(tab, "#year") == "1804" and text_of(tab, "#record") == "0"
  wait(1m)
  expect heard() == ["3.31", "2.03", "2.40"]
  expect text_of(tab, "#year") == "1837" and tab.is_checked("5 years in Orchard")
}

test "turning the sound off stops a summer that's playing" {
  tab = open_game([])
  tab.click("Bury 400 eggs")
  wait(3s)
  stops = Speaker.stop.calls.size
  tab.click("Sound")
  expect Speaker.stop.calls.size == stops + 1
}

test "sound that's turned on during a summer starts with the next one" {
  tab = open_game(["O 400/17", "O 1,428/17"])
  tab.click("Sound")
  tab.click("Hear it all")
  wait(3s)
  expect text_of(tab, "#year") == "1820"
  tab.click("Sound")
  expect becomes_true(10s, () => text_of(tab, "#year") == "1836")
  expect heard().is_empty()
  wait(1m)

  // This is the 1,428 of 1837.
  expect heard() == ["2.39"]
}

// A test's worker takes 10 ms to record a summer, and a real one up to a third of a second.
test "the plan is locked, and the future hidden, while a one-year term's summer is recorded" {
  tab = open_game([])
  tab.click("1 year in Orchard")
  tab.click("Bury 400 eggs")
  expect text_of(tab, "#year") == "1803" and text_of(tab, "#record") == "0"
  expect tab.is_disabled(css("#bury")) and tab.is_disabled("Take back")
  wait(1m)
  expect heard() == ["2.01"] and tab.is_enabled("Bury 340 eggs")
}

test "a double click buries one generation of a one-year term too" {
  tab = open_game([])
  tab.click("1 year in Orchard")
  tab.double_click("Bury 400 eggs")
  wait(1m)
  expect text_of(tab, "#year") == "1804" and heard() == ["2.01"]
}

test "a summer falls silent when another tab takes it back, or turns the sound off" {
  tab = open_game([])
  other = open_tab("/")
  tab.click("Bury 400 eggs")
  wait(3s)
  expect Speaker.sounds == 1
  other.click(each("Take back", "Sound"))
  wait(1ms)
  expect Speaker.sounds == 0
}

test "a summer plays on when another tab only buries its eggs" {
  tab = open_game([])
  tab.click("Bury 400 eggs")
  wait(3s)
  tab.store(:local, "journal", saved_text(overlap_game))
  wait(1s)
  expect Speaker.sounds == 1 and text_of(tab, "#year") == "1820"
  wait(1m)
  expect heard() == ["3.31", "2.03", "2.40"]
}

test "a summer isn't played if another tab takes it back or mutes it while it's recorded" {
  tab = open_game([])
  other = open_tab("/")
  tab.click("Bury 400 eggs")

  // Sixteen silent years take 2,560 ms, so this is halfway through recording the seventeenth.
  wait(2565ms)
  expect text_of(tab, "#year") == "1819"
  other.click(each("Take back", "Sound"))
  wait(1m)
  expect heard().is_empty()
}

test "a new game cuts a summer short" {
  tab = open_game([])
  tab.click("Bury 400 eggs")
  wait(3s)
  tab.click("New game")
  expect Speaker.sounds == 1
  tab.click("Start again")
  expect Speaker.sounds == 0
}

test "hybrids are heard when they emerge" {
  tab = open_game(hybrid_game)
  tab.click("Hear it all")
  wait(1m)

  // The last three are summers of 75, 150 and 75.
  expect heard() == ["3.31", "2.03", "2.40", "1.62", "1.77", "1.62"]
}

// The page's JavaScript may round a sine differently from this test's native code.
fn sounds_the_same(one: [F32], other: [F32]) -> Bool {
  if one.size != other.size { return false }
  for at, sample in one {
    if (sample - other[at]).abs() > 0.000_001 { return false }
  }

  true
}

test "the speaker gets the whole summer, from all four woods" {
  tab = open_game(four_woods_game)
  tab.click("Hear it all")
  wait(1m)
  expect Speaker.play.calls.size == 1

  played = Speaker.play.calls[0].args.recording
  whole = synth.record(summer_in(1820, four_woods_game))
  expect sounds_the_same(played.left, whole.left) and sounds_the_same(played.right, whole.right)
}

test "there's a sound in just the years when a brood is above ground" {
  tab = open_game(overlap_game)
  tab.click("Hear it all")
  while tab.is_visible("Skip") {
    expect Speaker.sounds == if text_of(tab, "#year") is "1820" | "1824" | "1837" { 1 } else { 0 }
    wait(100ms)
  }

  expect Speaker.sounds == 0 and heard().size == 3
}
