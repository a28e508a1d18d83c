import json
import test_tabs { BrowserTab, css, open_blank_tab }
import ./dynasty { Clutch }
import ./journal { Journal }

pub fn text_of(tab: BrowserTab, selector: Str) -> Text { tab.texts(css(selector)).join(" | ") }

pub fn open_game(generations: List<List<Clutch>>) -> BrowserTab {
  tab = open_blank_tab()
  tab.store(:local, "journal", json.encode(Journal { generations }))
  tab.visit("/")
  tab.set_frame_rate(2)
  tab
}
