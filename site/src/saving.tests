// What becomes of a game across tabs and reloads.
import json
import test_tabs { css, wait }
import ./journal { Journal }
import ./speaker { Speaker }
import ./support/games { journal_of, overlap_game }
import ./support/listening { QuietSpeaker }
import ./support/tabs { bury_and_skip, open_game, saved_in, saved_text, text_of }

with test_tabs, Speaker = QuietSpeaker {}

// A tab that's frozen in the background isn't told of other tabs' saves.
test "a tab that has missed three burials doesn't erase them" {
  tab = open_game([])
  newer = saved_text(overlap_game)
  tab.store(:local, "journal", newer, is_heard: false)
  tab.click("Bury 400 eggs")
  expect tab.stored(:local, "journal") == newer
  expect text_of(tab, "#year") == "1837" and tab.is_enabled("Bury 4,170 eggs")
}

table Move   | button: Str {
  bury       | "#bury"
  ride       | ".ride"
  take_back  | ".buttons .ghost"
  start_over | ".tools > :last-child"
}

test "every move changes just the game that its tab shows, or else brings the tab up to date" {
  game = overlap_game[..each(0, 2)]
  newest = Journal { ..journal_of(overlap_game[..each(0..=3)]), peak_year: each(1814, 1818) }
  move = each(Move.all)
  tab = open_game(game)
  if tab.is_disabled(css(move.button)) { return }

  tab.store(:local, "journal", json.encode(newest), is_heard: false)
  tab.click(css(move.button))
  if tab.is_visible("Start again") { tab.click("Start again") }

  if newest != journal_of(game) {
    wait(10s)
    expect saved_in(tab) == newest and text_of(tab, "#year") == "{newest.replay().year}"
    return
  }

  (shown, kept) = (journal_of(game).generations, saved_in(tab).generations)
  expect match move {
    :bury | :ride => kept.size == shown.size + 1 and kept[..shown.size] == shown
    :take_back => kept == shown[..shown.size - 1]
    :start_over => kept.is_empty()
  }
}

test "a game goes on, with a notice, when the browser has no room to save it" {
  tab = open_game([])
  tab.set_storage_full(true)
  for _ in 0..3 { bury_and_skip(tab) }

  tab.click("Take back")
  expect text_of(tab, "#year") == "1837"
  expect tab.has_text(css("[role=alert]"), "couldn't be saved")
}

test "a save holds only burials, and opening it works out the room that they earned" {
  tab = open_game([])
  saved = `{"peak_year":1814,"generations":[[{"wood":"orchard","term":17,"eggs":400}]]}`
  tab.store(:local, "journal", saved)
  tab.reload()
  expect text_of(tab, "#year") == "1820" and tab.is_enabled("Bury 1,428 eggs")
  expect text_of(tab, "#plan-orchard .room") == "Room for 3,750"
  expect tab.stored(:local, "journal") == saved
}

test "a save that can't be read gives a new game" {
  tab = open_game([])
  tab.store(:local, "journal", `{"generations": [[{"wood": "orchard", "term": 0, "eggs": -4}]]}`)
  tab.reload()
  expect tab.is_enabled("Bury 400 eggs")
}
