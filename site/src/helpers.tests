import json
import test_tabs { BrowserTab, css, open_blank_tab }
import ./dynasty { Clutch }
import ./journal { Journal }
import ./speaker { Speaker }
import ./synth
import ./woods { Wood }

// `sounds` is how many recordings have been started since it was last stopped.
pub data QuietSpeaker { sounds: Int = 0 }

pub QuietSpeaker is Speaker {
  fn wake(self) {}

  fn play(edit self, _recording: synth.Recording) { @sounds += 1 }

  fn stop(edit self) { @sounds = 0 }
}

pub fn text_of(tab: BrowserTab, selector: Str) -> Text { tab.texts(css(selector)).join(" | ") }

pub fn saved_text(generations: List<List<Clutch>>) -> Text { json.encode(Journal { generations }) }

pub fn saved_in(tab: BrowserTab) -> Journal {
  json.decode<Journal>(tab.stored(:local, "journal") else "")
}

pub fn open_game(generations: List<List<Clutch>>) -> BrowserTab {
  tab = open_blank_tab()
  tab.store(:local, "journal", saved_text(generations))
  tab.visit("/")
  tab.set_frame_rate(2)
  tab
}

// The third of these generations is laid in 1824 for 13 years, and so meets a 17-year brood in
// 1837.
pub fn overlapping_generations() -> List<List<Clutch>> {
  [
    [Clutch { wood: :orchard, term: 17, eggs: 400 }],
    [
      Clutch { wood: :orchard, term: 17, eggs: 1000 },
      Clutch { wood: :orchard, term: 4, eggs: 428 },
    ],
    [Clutch { wood: :orchard, term: 13, eggs: 500 }],
  ]
}

// The overlap of 1837 leaves 75, 150 and 75 hybrids, who emerge from 1851 to 1853. No more eggs are
// buried, so the game ends there.
pub fn generations_to_hybrids() -> List<List<Clutch>> { overlapping_generations() + [[], []] }

// Broods of 130, 110, 90 and 70 emerge in 1820. The wrens eat 60, and the other birds eat all.
pub fn clutch_in_each_wood() -> List<Clutch> {
  Wood.all.map(wood => Clutch { wood, term: 17, eggs: 130 - 20 * Int(wood) })
}
