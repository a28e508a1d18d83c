// When the page plays a closing call, and when it doesn't.
import test_tabs { becomes_true, wait }
import ./speaker { Speaker }
import ./support/games { habit_game }
import ./support/listening { QuietSpeaker, call_heard }
import ./support/tabs { open_game, slide_to, standings_in, text_of }

with test_tabs, Speaker = QuietSpeaker {}

// The closing call of each sound that was started, or "none".
fn tunes_heard() -> List<Text> {
  Speaker.play.calls.map(it => call_heard(it.args.recording.left))
}

test "a burial's call follows its result, and changes when it's taken back and made again" {
  tab = open_game([])
  slide_to(tab, :orchard, 210)
  tab.click("Bury 210 eggs")
  wait(10s)
  expect tunes_heard() == ["rising"] and standings_in(tab)[0] == "Met with 150"

  tab.click("Take back")
  slide_to(tab, :orchard, 209)
  tab.click("Bury 209 eggs")
  wait(10s)
  expect tunes_heard() == ["rising", "falling"] and standings_in(tab)[0] == "Missed with 149"
}

test "nothing is heard once the birds have eaten everyone, but one survivor makes the call" {
  (eggs, tune) = each((60, "none"), (61, "falling"))
  tab = open_game([])
  slide_to(tab, :orchard, eggs)
  tab.click("Bury {eggs} eggs")
  wait(10s)
  expect tunes_heard() == [tune] and standings_in(tab)[0] == "Missed with {eggs - 60}"

  samples = Speaker.play.calls[0].args.recording.left
  expect samples[samples.size * 71 / 100..].all(it => it == 0.0) == (eggs == 60)
}

test "hearing all of habit's game has its two rising calls, and no other" {
  set_time_limit(240s)
  tab = open_game(habit_game(13))
  tab.click("Hear it all")
  wait(2m)

  // The summers are 17 years apart, from 1820 to 2024.
  expect tunes_heard() == ["rising", "none", "rising"] + List<Text>.filled(10, "none")
}

test "the year stays on show, and sounding, until its call is done" {
  tab = open_game(["O 400/17", "O 1,428/17"])
  tab.click("Hear it all")

  // The summer of 1820 starts at 2,570 ms, and its recording lasts 3,309.
  wait(5875ms)
  expect text_of(tab, "#year") == "1820" and Speaker.sounds == 1
  wait(10ms)
  expect text_of(tab, "#year") == "1821" and Speaker.sounds == 0
}

test "a ride has the calls" {
  tab = open_game([])
  tab.click("Let it ride")
  expect becomes_true(30s, () => text_of(tab, "#year") == "1855")

  // Nothing emerges in 1850, so that miss has no call.
  expect tunes_heard() == ["rising", "none", "rising"]
}

test "opening the page plays nothing, and hearing it all plays each call once" {
  tab = open_game(["O 400/17", "O 1,428/17", "O 540/13; O 900/17", ""])
  wait(10s)
  expect tunes_heard().is_empty() and text_of(tab, "#year") == "1854"
  expect text_of(tab, ".result") == "Orchard commission: missed with 315 of 600."
  tab.click("Hear it all")
  wait(1m)
  expect tunes_heard() == ["rising", "none", "rising", "falling"]
}

test "Skip and Sound silence a call, before it starts or in the middle of it" {
  tab = open_game([])
  tab.click("Bury 400 eggs")

  // The birds are eating at the first of these, and the second note is sounding at the other.
  wait(each(3600ms, 5200ms))
  expect Speaker.sounds == 1
  tab.click(each("Skip", "Sound"))
  expect Speaker.sounds == 0
  wait(10s)
  expect Speaker.play.calls.size == 1 and standings_in(tab)[0] == "Met with 340"
}

test "with the sound off, a commission is met in silence" {
  tab = open_game([])
  tab.click("Sound")
  tab.click("Bury 400 eggs")
  wait(10s)
  expect tunes_heard().is_empty() and standings_in(tab)[0] == "Met with 340"
}
