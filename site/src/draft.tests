// What becomes of a half-made plan across tabs and reloads.
import test_tabs { BrowserTab, css, open_tab, wait }
import ./broods { Term }
import ./speaker { Speaker }
import ./support/games { journal_of, overlap_game }
import ./support/listening { QuietSpeaker }
import ./support/tabs { bury_and_skip, eggs_shown, open_game, saved_in, slide_to, text_of }
import ./woods { Wood }

with test_tabs, Speaker = QuietSpeaker {}

test "a plan that was taken back is still there after a reload" {
  tab = open_game(overlap_game[..2])
  tab.click("Take back")
  tab.reload()
  expect tab.value("Eggs in Orchard") == "1,000" and tab.value("Eggs in Orchard, cycle 2") == "428"
}

type Edit = eggs(Wood, u8) | term(Wood, Term) | split(Wood) | merge(Wood) | link | take_back
type Edits = List<Edit> where it.size <= 8

fn click_if_offered(tab: BrowserTab, label: Str) {
  if tab.count(label) == 1 and tab.is_enabled(label) { tab.click(label) }
}

fn make_edit(tab: BrowserTab, change: Edit) {
  match change {
    :eggs(wood, eggs) => slide_to(tab, wood, eggs)
    :term(wood, term) => click_if_offered(tab, "{term.with_noun("year", "years")} in {wood.title}")
    :split(wood) => click_if_offered(tab, "Add a cycle in {wood.title}")
    :merge(wood) => click_if_offered(tab, "Remove {wood.title}, cycle 2")
    :link => tab.click("Change every wood's term together")
    :take_back => click_if_offered(tab, "Take back")
  }
}

// A forecast names its clutch's year, even if it has no eggs.
fn desk(tab: BrowserTab) -> (Text, List<Text>, Bool) {
  are_linked = tab.is_checked("Change every wood's term together")
  (text_of(tab, ".controls, .forecast"), eggs_shown(tab), are_linked)
}

test "however the plan is edited, a reload leaves it as it was" (edits: Edits) {
  set_time_limit(120s)
  tab = open_game(overlap_game[..2])
  for change in edits { make_edit(tab, change) }

  before = desk(tab)
  tab.reload()
  expect desk(tab) == before
}

test "a plan outlasts its tab, but isn't used for another game or generation" {
  closed = open_game([])
  closed.click("5 years in Orchard")
  closed.close()
  tab = open_tab("/")
  expect tab.is_checked("5 years in Orchard")

  other = each(Journal { peak_year: 1818 }, journal_of(["O 400/17"]))
  tab.store(:local, "journal", json.encode(other))
  tab.reload()
  expect tab.is_checked("17 years in Orchard")
}

test "a saved plan with a vast number of eggs gives way to habit" {
  eggs = each("9223372036854775807", "9223372036854775808", "1e400", "-9223372036854775808")
  tab = open_game([])
  saved = `{"choices":{"peak_year":1814,"generations":[]},"clutches":[`
    + `{"wood":"orchard","term":17,"eggs":VAST},{"wood":"creek","term":17,"eggs":1},`
    + `{"wood":"ridge","term":17,"eggs":0},{"wood":"forest","term":17,"eggs":0}]}`
  tab.store(:local, "draft", saved.replace("VAST", eggs))
  tab.reload()
  expect tab.value("Eggs in Orchard") == "400" and tab.is_checked("17 years in Orchard")
  bury_and_skip(tab)
  expect saved_in(tab) == journal_of(["O 400/17"])
}

test "a burial in another tab replaces this one's half-made plan" {
  first = open_game([])
  second = open_tab("/")
  first.click("Add a cycle in Orchard")
  second.click("Bury 400 eggs")
  wait(1s)
  expect first.value("Eggs in Orchard") == "1,428" and first.count(css(".clutch")) == 4
}
