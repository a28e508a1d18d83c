import json
import test_tabs { BrowserTab, css, open_blank_tab }
import ./broods { Term }
import ./dynasty { Clutch }
import ./journal { Journal }
import ./plans { Plan }
import ./speaker { Speaker }
import ./synth
import ./woods { Wood }

// `sounds` is how many recordings have been started since it was last stopped.
pub data QuietSpeaker { sounds: Int = 0 }

pub QuietSpeaker is Speaker {
  fn wake(self) {}

  fn play(edit self, _recording: synth.Recording) { @sounds += 1 }

  fn stop(edit self) { @sounds = 0 }
}

// The stretches of sound that have silence on both sides, in the last second and a half.
pub fn last_notes(samples: [F32]) -> List<List<F32>> {
  gap = 400
  var notes = List<List<F32>>(), start: Int? = none, quiet = 0
  for at in max(samples.size - 66_150, 0)..samples.size {
    if samples[at] != 0.0 and quiet >= gap { start = at }
    quiet = if samples[at] == 0.0 { quiet + 1 } else { 0 }
    if quiet == gap and start is some(first) { notes.push(samples[first..=at - gap]) }
  }

  notes
}

// How often the wave rises through zero, which goes up with its pitch.
fn crossing_rate(note: [F32]) -> F64 {
  var crossings = 0
  for at in 1..note.size {
    if note[at - 1] < 0.0 and note[at] >= 0.0 { crossings += 1 }
  }

  F64(crossings) / F64(note.size)
}

// Tells from the samples alone which call they end with. Each step has to be about a tone or more.
pub fn call_heard(samples: [F32]) -> Text {
  match last_notes(samples).map(it => crossing_rate(it)) {
    [low, middle, high] if 1.1 * low < middle and 1.1 * middle < high => "rising"
    [high, low] if high > 1.1 * low => "falling"
    else => "none"
  }
}

pub fn text_of(tab: BrowserTab, selector: Str) -> Text { tab.texts(css(selector)).join(" | ") }

// Scrolls until the target's top is this far down the window, or as near to that as it can be.
pub fn scroll_to(tab: BrowserTab, target: Str, top: F64 = 400.0) {
  tab.scroll_by(target, 0.0, 0.0)  // This brings it into view.
  tab.scroll_by(target, 0.0, tab.bounding_box(target).y - top)
}

pub fn slider_of(wood: Wood) -> Text { "Share of the eggs for {wood.title}" }

pub fn eggs_shown(tab: BrowserTab) -> List<Text> {
  Wood.all.map(it => tab.value("Eggs in {it.title}"))
}

// Puts a finger `along` the target, from 0 to 1, and moves it to each of these offsets in turn.
// They're measured on the screen, so they allow for how far the target has scrolled.
pub fn touch(tab: BrowserTab, target: Str, along: F64, path: [(F64, F64)]) {
  box = tab.bounding_box(target)
  (x, y) = (8.0 + along * (box.width - 16.0), box.height / 2.0)
  tab.finger_down(target, x, y)
  for (right, down) in path {
    tab.finger_move(target, x + right, y + down + box.y - tab.bounding_box(target).y)
  }
}

pub fn scrolled(tab: BrowserTab) -> F64 { -tab.bounding_box(css("main")).y }

pub fn standings_in(tab: BrowserTab) -> List<Text> { tab.texts(css(".commissions .standing")) }

pub fn bury_and_skip(tab: BrowserTab) {
  tab.click(css("#bury"))
  tab.click("Skip")
}

pub fn saved_text(generations: List<List<Clutch>>) -> Text { json.encode(Journal { generations }) }

pub fn saved_in(tab: BrowserTab) -> Journal {
  json.decode<Journal>(tab.stored(:local, "journal") else "")
}

pub fn open_game(generations: List<List<Clutch>>) -> BrowserTab {
  load_game(open_blank_tab(), generations)
}

pub fn open_desk(generations: List<List<Clutch>>) -> BrowserTab {
  tab = open_blank_tab()
  tab.resize(1400, 1000)
  load_game(tab, generations)
}

pub fn open_phone(generations: List<List<Clutch>>) -> BrowserTab {
  tab = open_blank_tab()
  tab.add_touch_screen()
  tab.resize(390, 800)
  load_game(tab, generations)
}

fn load_game(tab: BrowserTab, generations: List<List<Clutch>>) -> BrowserTab {
  tab.store(:local, "journal", saved_text(generations))
  tab.visit("/")
  tab.set_frame_rate(2)
  tab
}

// The third of these generations is laid in 1824 for 13 years, and so meets a 17-year brood in
// 1837.
pub fn overlapping_generations() -> List<List<Clutch>> {
  [
    [Clutch { wood: :orchard, term: 17, eggs: 400 }],
    [
      Clutch { wood: :orchard, term: 17, eggs: 1000 },
      Clutch { wood: :orchard, term: 4, eggs: 428 },
    ],
    [Clutch { wood: :orchard, term: 13, eggs: 500 }],
  ]
}

// The overlap of 1837 leaves 75, 150 and 75 hybrids, who emerge from 1851 to 1853. No more eggs are
// buried, so the game ends there.
pub fn generations_to_hybrids() -> List<List<Clutch>> { overlapping_generations() + [[], []] }

// Broods of 130, 110, 90 and 70 emerge in 1820. The wrens eat 60, and the other birds eat all.
pub fn clutch_in_each_wood() -> List<Clutch> {
  Wood.all.map(wood => Clutch { wood, term: 17, eggs: 130 - 20 * Int(wood) })
}

// The first game's first generations, each buried by habit's plan. Thirteen of them reach 2024.
pub fn habit_for(count: Int) -> List<List<Clutch>> {
  var journal = Journal {}
  for _ in 0..count {
    journal.generations.push(Plan.by_habit(journal.replay()).to_bury())
  }

  journal.generations
}

// Reads generations as the ticket writes them: "O 400/5; W 70/9" is 400 eggs for 5 years in the
// Orchard, with 70 for 9 years in Willow Creek. "" buries nothing.
pub fn burials(generations: [Str]) -> List<List<Clutch>> { generations.map(it => clutches(it)) }

pub fn clutches(generation: Str) -> List<Clutch> {
  if generation.is_empty() { return [] }
  generation.split(';').list().map(it => clutch(it.trim()))
}

fn clutch(text: Str) -> Clutch {
  wood = Wood.all["OWHF".bytes.find(text[0]) else panic("no such wood")]
  (eggs, term) = text[2..].replace(",", "").cut('/')
  Clutch {
    wood,
    term: Term(term?.to_int() else panic("no term")),
    eggs: eggs.to_int() else panic("no eggs"),
  }
}

// These win the first game in 1933, and meet all ten commissions.
pub fn perfect_game() -> List<List<Clutch>> {
  burials([
    "O 400/5",
    "O 612/12",
    "O 1,753/8",
    "O 3,750/8",
    "O 540/14; W 7,620/5",
    "O 1,540/13; W 8,576/6",
    "W 13,152/7",
    "",
    "O 6,250/6; W 15,000/6",
    "O 6,250/17; W 15,000/17",
    "O 6,250/8; W 7,000/14; H 66,970/14",
    "W 7,500/15",
    "O 6,250/17; W 15,000/17; H 100,000/17",
    "W 13,300/13",
    "O 6,250/11; W 16,700/11; F 402,048/11",
    "H 32,980/6",
    "O 6,250/11; W 30,000/11; F 749,112/11",
    "O 6,250/3; W 20,800/15; F 1,200,000/3",
    "O 6,250/8; H 100,000/8; F 1,200,000/12",
    "O 6,250/11; H 100,000/11",
    "W 37,500/7; F 1,200,000/7",
    "O 6,250/7; W 37,500/7; F 1,089,002/7",
    "W 37,500/17; H 150,000/17; F 1,183,610/17",
    "O 6,250/9; W 37,500/9; H 145,600/17; F 1,200,000/9",
    "O 6,250/16; W 37,500/16; F 1,200,000/16",
    "H 200,000/14",
    "O 6,250/6; W 37,500/6; F 1,800,000/6",
    "O 6,250/17; W 37,500/17; H 200,000/17; F 1,800,000/17",
  ])
}
