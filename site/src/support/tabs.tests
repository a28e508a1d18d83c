// Opening a game in a tab, working its controls, and reading it back.
import json
import test_tabs { BrowserTab, css, open_blank_tab }
import ../dynasty { Clutch }
import ../journal { Journal }
import ../woods { Wood }

pub fn open_game(generations: List<List<Clutch>>) -> BrowserTab {
  load_game(open_blank_tab(), generations)
}

pub fn open_desk(generations: List<List<Clutch>>) -> BrowserTab {
  tab = open_blank_tab()
  tab.resize(1400, 1000)
  load_game(tab, generations)
}

pub fn open_phone(generations: List<List<Clutch>>) -> BrowserTab {
  tab = open_blank_tab()
  tab.add_touch_screen()
  tab.resize(390, 800)
  load_game(tab, generations)
}

fn load_game(tab: BrowserTab, generations: List<List<Clutch>>) -> BrowserTab {
  tab.store(:local, "journal", saved_text(generations))
  tab.visit("/")
  tab.set_frame_rate(2)
  tab
}

pub fn saved_text(generations: List<List<Clutch>>) -> Text { json.encode(Journal { generations }) }

pub fn saved_in(tab: BrowserTab) -> Journal {
  json.decode<Journal>(tab.stored(:local, "journal") else "")
}

pub fn text_of(tab: BrowserTab, selector: Str) -> Text { tab.texts(css(selector)).join(" | ") }

pub fn slider_of(wood: Wood) -> Text { "Share of the eggs for {wood.title}" }

pub fn eggs_shown(tab: BrowserTab) -> List<Text> {
  Wood.all.map(it => tab.value("Eggs in {it.title}"))
}

pub fn standings_in(tab: BrowserTab) -> List<Text> { tab.texts(css(".commissions .standing")) }

pub fn bury_and_skip(tab: BrowserTab) {
  tab.click(css("#bury"))
  tab.click("Skip")
}
