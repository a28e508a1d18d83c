// What becomes of a game across tabs and reloads.
import json
import test_tabs { BrowserTab, css, open_tab, wait }
import ./broods { Term }
import ./journal { Journal }
import ./speaker { Speaker }
import ./support/games { journal_of, overlap_game }
import ./support/listening { QuietSpeaker }
import ./support/tabs {
  bury_and_skip, eggs_shown, open_game, saved_in, saved_text, slide_to, text_of,
}
import ./woods { Wood }

with test_tabs, Speaker = QuietSpeaker {}

// A tab that's frozen in the background isn't told of other tabs' saves.
test "a tab that has missed three burials doesn't erase them" {
  tab = open_game([])
  newer = saved_text(overlap_game)
  tab.store(:local, "journal", newer, is_heard: false)
  tab.click("Bury 400 eggs")
  expect tab.stored(:local, "journal") == newer
  expect text_of(tab, "#year") == "1837" and tab.is_enabled("Bury 4,170 eggs")
}

table Move   | button: Str {
  bury       | "#bury"
  ride       | ".ride"
  take_back  | ".buttons .ghost"
  start_over | ".tools > :last-child"
}

test "every move changes just the game that its tab shows, or else brings the tab up to date" {
  game = overlap_game[..each(0, 2)]
  newest = Journal { ..journal_of(overlap_game[..each(0..=3)]), peak_year: each(1814, 1818) }
  move = each(Move.all)
  tab = open_game(game)
  if tab.is_disabled(css(move.button)) { return }

  tab.store(:local, "journal", json.encode(newest), is_heard: false)
  tab.click(css(move.button))
  if tab.is_visible("Start again") { tab.click("Start again") }

  if newest != journal_of(game) {
    wait(10s)
    expect saved_in(tab) == newest and text_of(tab, "#year") == "{newest.replay().year}"
    return
  }

  (shown, kept) = (journal_of(game).generations, saved_in(tab).generations)
  expect match move {
    :bury | :ride => kept.size == shown.size + 1 and kept[..shown.size] == shown
    :take_back => kept == shown[..shown.size - 1]
    :start_over => kept.is_empty()
  }
}

test "a game goes on, with a notice, when the browser has no room to save it" {
  tab = open_game([])
  tab.set_storage_full(true)
  for _ in 0..3 { bury_and_skip(tab) }

  tab.click("Take back")
  expect text_of(tab, "#year") == "1837"
  expect tab.has_text(css("[role=alert]"), "couldn't be saved")
}

test "a ride doesn't play on in a new game that another tab has begun" {
  tab = open_game([])
  other = open_tab("/")
  other.set_frame_rate(2)
  tab.click("Let it ride")
  wait(3s)
  for label in ["New game", "Start again", "Bury 400 eggs"] { other.click(label) }
  wait(10s)
  expect saved_in(tab).generations.size == 1 and text_of(other, "#year") == "1820"
}

// The ride's first summer is recorded at 2,565 ms, and is singing at 3 s.
test "a ride buries nothing more once another tab has changed the game" {
  tab = open_game([])
  tab.click("Let it ride")
  wait(each(1s, 2565ms, 3s))
  ridden = saved_in(tab)
  longer = journal_of(overlap_game)
  changes: List<Journal> =
    each([longer], [Journal { ..ridden, peak_year: 1818 }], [Journal {}], [Journal {}, ridden])
  for changed in changes { tab.store(:local, "journal", json.encode(changed)) }

  wait(15s)
  expect saved_in(tab) == changes.last() and tab.is_enabled("Let it ride")
}

test "a plan that was taken back is still there after a reload" {
  tab = open_game(overlap_game[..2])
  tab.click("Take back")
  tab.reload()
  expect tab.value("Eggs in Orchard") == "1,000" and tab.value("Eggs in Orchard, cycle 2") == "428"
}

type Edit = eggs(Wood, u8) | term(Wood, Term) | split(Wood) | merge(Wood) | link | take_back
type Edits = List<Edit> where it.size <= 8

fn click_if_offered(tab: BrowserTab, label: Str) {
  if tab.count(label) == 1 and tab.is_enabled(label) { tab.click(label) }
}

fn make_edit(tab: BrowserTab, change: Edit) {
  match change {
    :eggs(wood, eggs) => slide_to(tab, wood, eggs)
    :term(wood, term) => click_if_offered(tab, "{term.with_noun("year", "years")} in {wood.title}")
    :split(wood) => click_if_offered(tab, "Add a cycle in {wood.title}")
    :merge(wood) => click_if_offered(tab, "Remove {wood.title}, cycle 2")
    :link => tab.click("Change every wood's term together")
    :take_back => click_if_offered(tab, "Take back")
  }
}

// A forecast names its clutch's year, even if it has no eggs.
fn desk(tab: BrowserTab) -> (Text, List<Text>, Bool) {
  are_linked = tab.is_checked("Change every wood's term together")
  (text_of(tab, ".controls, .forecast"), eggs_shown(tab), are_linked)
}

test "however the plan is edited, a reload leaves it as it was" (edits: Edits) {
  set_time_limit(120s)
  tab = open_game(overlap_game[..2])
  for change in edits { make_edit(tab, change) }

  before = desk(tab)
  tab.reload()
  expect desk(tab) == before
}

test "a plan outlasts its tab, but isn't used for another game or generation" {
  closed = open_game([])
  closed.click("5 years in Orchard")
  closed.close()
  tab = open_tab("/")
  expect tab.is_checked("5 years in Orchard")

  other = each(Journal { peak_year: 1818 }, journal_of(["O 400/17"]))
  tab.store(:local, "journal", json.encode(other))
  tab.reload()
  expect tab.is_checked("17 years in Orchard")
}

test "a save holds only burials, and opening it works out the room that they earned" {
  tab = open_game([])
  saved = `{"peak_year":1814,"generations":[[{"wood":"orchard","term":17,"eggs":400}]]}`
  tab.store(:local, "journal", saved)
  tab.reload()
  expect text_of(tab, "#year") == "1820" and tab.is_enabled("Bury 1,428 eggs")
  expect text_of(tab, "#plan-orchard .room") == "Room for 3,750"
  expect tab.stored(:local, "journal") == saved
}

test "a saved plan with a vast number of eggs gives way to habit" {
  eggs = each("9223372036854775807", "9223372036854775808", "1e400", "-9223372036854775808")
  tab = open_game([])
  draft = `{"choices":{"peak_year":1814,"generations":[]},"clutches":[`
    + `{"wood":"orchard","term":17,"eggs":VAST},{"wood":"creek","term":17,"eggs":1},`
    + `{"wood":"ridge","term":17,"eggs":0},{"wood":"forest","term":17,"eggs":0}]}`
  tab.store(:local, "draft", draft.replace("VAST", eggs))
  tab.reload()
  expect tab.value("Eggs in Orchard") == "400" and tab.is_checked("17 years in Orchard")
  bury_and_skip(tab)
  expect saved_in(tab) == journal_of(["O 400/17"])
}
