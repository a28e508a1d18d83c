import test_tabs { becomes_true, css, wait }
import ./support/games { overlap_game, perfect_game }
import ./support/tabs { open_game, saved_text, slide_to, text_of }

with test_tabs

test "a brood is drawn in its own wood, climbing until it emerges" {
  tab = open_game([])
  tab.click("Bury 400 eggs")
  wait(1s)
  expect text_of(tab, "#year") == "1810" and text_of(tab, "#plot-orchard text") == "400 due 1820"
  expect tab.attribute(css(".nymphs"), "style") == "translate: 0px 234px;"
  wait(800ms)
  expect tab.attribute(css(".nymphs"), "style") == "translate: 0px 210px;"
  wait(1s)
  expect tab.count(css(".nymphs")) == 0
  expect tab.texts(css("#report span")) == [
    "A whisper: 400 emerged, 60 eaten, 340 survived.",
    "Orchard commission: met with 340 of 150. New trees make room for 1,250 more.",
  ]
}

test "a silent year reports its missed commission, for long enough to be read" {
  tab = open_game(["O 400/17", "O 1,428/17"])
  slide_to(tab, :orchard, 900)
  slide_to(tab, :creek, 0)
  tab.click("Bury 900 eggs")
  wait(1900ms)
  expect text_of(tab, "#year") == "1849" and text_of(tab, "#report") == ""
  for pause in [100ms, 1900ms] {
    wait(pause)
    expect text_of(tab, "#year") == "1850"
    expect text_of(tab, "#report") == "Orchard commission: missed with 0 of 300."
  }

  wait(100ms)
  expect text_of(tab, "#year") == "1851" and text_of(tab, "#report") == ""
}

test "the report counts just the survivors that count for its commission" {
  tab = open_game(["O 400/17", "O 1,428/8", "O 1,000/13", "O 2,000/9"])
  expect tab.has_text(css("#report"), "1,312 survived.")
  expect text_of(tab, ".result") == "Orchard commission: missed with 0 of 300."
}

test "the report names a summer by how many survived it" {
  (game, report): (List<Text>, Text) = each(
    (["O 60/17"], "A feast for the birds: 60 emerged, 60 eaten, 0 survived."),
    (["O 400/17", "O 1,149/17"], "A whisper: 1,149 emerged, 150 eaten, 999 survived."),
    (["O 400/17", "O 1,150/17"], "A hum: 1,150 emerged, 150 eaten, 1,000 survived."),
  )
  expect open_game(game).texts(css("#report span"))[0] == report
}

test "the sky has more birds at their peak, and more again in a boom" {
  tab = open_game(["O 400/17"])
  expect tab.count(css("#plot-orchard .bird")) == 2
  tab.click("Bury 1,428 eggs")
  wait(200ms)
  expect text_of(tab, "#year") == "1822"
  expect tab.count(css("#plot-orchard .bird")) == 14 and tab.count(css(".bird.boom")) == 4
}

test "the soil shows how deep the plan would go" {
  tab = open_game([])
  tab.click("5 years in Orchard")
  expect tab.count(css(".planned")) == 1
  expect tab.attribute(css("#plot-orchard .planned"), "style") == "translate: 0px 210px;"
}

test "an overlap is reported, and its hybrids are drawn" {
  tab = open_game(overlap_game)
  expect text_of(tab, "#report")
    == "A hum: 1,500 emerged, 150 eaten, 1,350 survived. 300 interbred."
  expect tab.count(css(".hybrid")) == 3 and text_of(tab, "#plot-orchard text") == "75 due 1851"
}

// Whether any cicada is painted on a line across the middle of the orchard.
fn is_swarm_painted(tab: test_tabs.BrowserTab) -> Bool {
  for step in 0..100 {
    if tab.color_at(css("canvas"), 50.0 + 2.0 * F64(step), 130.0).a > 0 { return true }
  }

  false
}

test "a swarm is painted only while it's above ground" {
  tab = open_game(overlap_game)
  wait(2s)
  expect is_swarm_painted(tab)
  tab.click(css("#bury"))
  expect tab.count(css("canvas")) == 0
}

// Only a save that was edited by hand has these.
test "broods with the same wood, year and term are each drawn until they emerge" {
  tab = open_game(["O 50/3; O 100/9; O 100/9; O 50/3; O 100/9"])
  tab.click("Hear it all")
  for drawn in [5, 3, 0] {
    expect becomes_true(5s, () => tab.count(css(".nymphs")) == drawn)
  }
}

fn groves(tab: test_tabs.BrowserTab) -> List<Int> {
  Wood.all.map(wood => Int(tab.count(css("#plot-{wood.name} .grove"))))
}

test "each commission that's met has new trees in its own wood" {
  expect groves(open_game(["O 209/17"])) == [0, 0, 0, 0]
  expect groves(open_game(perfect_game)) == [3, 3, 2, 2]
}

test "new trees follow the year on show, and go when their burial is taken back" {
  tab = open_game([])
  tab.click("Bury 400 eggs")
  wait(2500ms)
  expect text_of(tab, "#year") == "1819" and groves(tab) == [0, 0, 0, 0]
  wait(100ms)
  expect text_of(tab, "#year") == "1820" and groves(tab) == [1, 0, 0, 0]
  expect tab.attribute(css("#plot-orchard"), "aria-label")
    == "Orchard, with 0 underground and 1 new grove"
  tab.click("Skip")
  tab.click("Take back")
  expect groves(tab) == [0, 0, 0, 0]
}

test "on a phone or a tablet, the report is clear of the deepest eggs" {
  tab = open_game(["O 400/17"])
  for width in [340, 390, 820] {
    tab.resize(width, 800)
    eggs = tab.bounding_box(css(".planned"))
    expect eggs.y + eggs.height <= tab.bounding_box(css("#report")).y
  }
}

test "a long report takes no more of a small screen than a short one" {
  (short, long) = (open_game([]), test_tabs.open_blank_tab(browser: "other"))
  long.store(:local, "journal", saved_text(perfect_game))
  long.visit("/")
  for width in [340, 640] {
    for tab in [short, long] { tab.resize(width, 800) }
    expect long.bounding_box(css(".scene")).height == short.bounding_box(css(".scene")).height
  }
}
