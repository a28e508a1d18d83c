// Opening a game in a tab, working its controls, and reading it back.
import json
import test_tabs { BrowserTab, css, open_blank_tab }
import ../journal { Journal }
import ../woods { Wood }
import ./games { journal_of }

pub fn open_game(game: [Text]) -> BrowserTab { load_game(open_blank_tab(), game) }

pub fn open_desk(game: [Text]) -> BrowserTab {
  tab = open_blank_tab()
  tab.resize(1400, 1000)
  load_game(tab, game)
}

pub fn open_phone(game: [Text]) -> BrowserTab {
  tab = open_blank_tab()
  tab.add_touch_screen()
  tab.resize(390, 800)
  load_game(tab, game)
}

fn load_game(tab: BrowserTab, game: [Text]) -> BrowserTab {
  tab.store(:local, "journal", saved_text(game))
  tab.visit("/")
  tab.set_frame_rate(2)
  tab
}

pub fn saved_text(game: [Text]) -> Text { json.encode(journal_of(game)) }

pub fn saved_in(tab: BrowserTab) -> Journal {
  json.decode<Journal>(tab.stored(:local, "journal") else "")
}

pub fn text_of(tab: BrowserTab, selector: Str) -> Text { tab.texts(css(selector)).join(" | ") }

pub fn slider_of(wood: Wood, cycle: Int = 1) -> Text {
  "Share of the eggs for {wood.title}" + if cycle == 1 { "" } else { ", cycle {cycle}" }
}

pub fn slide_to(tab: BrowserTab, wood: Wood, eggs: Int, cycle: Int = 1) {
  tab.type(slider_of(wood, cycle: cycle), "{eggs}")
}

pub fn eggs_shown(tab: BrowserTab) -> List<Text> {
  Wood.all.map(it => tab.value("Eggs in {it.title}"))
}

pub fn standings_in(tab: BrowserTab) -> List<Text> { tab.texts(css(".commissions .standing")) }

pub fn bury_and_skip(tab: BrowserTab) {
  tab.click(css("#bury"))
  tab.click("Skip")
}

// All that the page says and holds in its fields, and all that it has saved.
pub fn snapshot(tab: BrowserTab) -> (Text, List<(Text, Text?)>) {
  (tab.screen(), tab.stored_keys(:local).sorted().map(key => (key, tab.stored(:local, key))))
}
