import test_tabs { BrowserTab, css, open_tab, role, wait }
import ./support/games { after, overlap_game }
import ./support/tabs { open_game, slide_to }

with test_tabs

fn forecasts(tab: BrowserTab) -> List<Text> { tab.texts(css(".forecast")) }

fn bar(tab: BrowserTab, term: Int, part: Str) -> Text? {
  tab.attribute(css("#plan-orchard .clutch:first-of-type .term:nth-child({term}) .{part}"), "style")
}

test "the forecast follows the chosen term" {
  tab = open_tab("/")
  expect forecasts(tab)[0] == "1820: 60 eaten, 340 survive. They lay 4.2 each: 1,428 eggs."
  tab.click("3 years in Orchard")
  expect forecasts(tab)[0] == "1806: 240 eaten, 160 survive. They lay 1.4 each: 224 eggs."
}

test "the chart draws the birds to the clutch's scale" {
  tab = open_tab("/")
  expect bar(tab, 3, "cicadas") == "height: 100%;"
  expect bar(tab, 3, "resident") == "height: 60%;"
  expect bar(tab, 17, "resident") == "height: 15%;"
}

test "a chart's columns are wide enough to see" {
  tab = open_tab("/")
  expect tab.bounding_boxes(css(".column")).all(box => box.width > 10.0)
}

test "an empty wood says how many it would take to get past its birds" {
  tab = open_tab("/")
  expect forecasts(tab)[1] == "No eggs here. Jays would eat the first 8,000 to emerge in 1820."
}

test "eggs given to one wood come out of another" {
  tab = open_tab("/")
  slide_to(tab, :creek, 100)
  expect tab.value("Eggs in Orchard") == "300"
  expect forecasts(tab)[1] == "1820: every one is eaten."
}

test "spare eggs are warned of, and can be added back" {
  tab = open_tab("/")
  slide_to(tab, :orchard, 399)
  expect tab.is_visible("You'll lose 1 egg left unburied.")
  tab.click("Add spare eggs to Orchard")
  expect tab.is_enabled("Bury 400 eggs")
}

test "a wood can be split among three cycles, and joined again" {
  tab = open_tab("/")
  tab.click("Add a cycle in Orchard")
  expect forecasts(tab)[1] == "1819: 150 eaten, 50 survive. They lay 4.0 each: 200 eggs."
  expect tab.is_disabled("16 years in Orchard")
  expect bar(tab, 16, "company") == "height: 50%;"
  tab.click("Add a cycle in Orchard")
  expect not tab.is_visible("Add a cycle in Orchard")
  tab.click("Remove Orchard, cycle 2")
  expect tab.value("Eggs in Orchard") == "300" and tab.is_checked("15 years in Orchard, cycle 2")
}

test "the forecast warns of an overlap, and the chart shows a boom" {
  tab = open_game(overlap_game[..2])
  slide_to(tab, :orchard, 500)
  tab.click("13 years in Orchard")
  expect forecasts(tab)[0]
    == "1837: 50 eaten, 450 survive. 150 interbreed and lose the beat. The rest lay 3.4 each: 1,020 eggs."

  // In 1827 that's 60% of a glut of 100 and all of one of 128, on a scale of 1,500.
  expect bar(tab, 3, "boom") == "height: 12.5%;"
}

test "the plan's return adds up its clutches" {
  tab = open_game(overlap_game[..1])
  tab.click("Add a cycle in Orchard")

  // In 1836, 654 lay 2,616. They feed a boom that eats 82, so in 1837, 482 lay 2,024.
  expect tab.is_visible("This plan returns 4,640")
}

test "a wood's room and its tips count what's already buried there" {
  tab = open_game(overlap_game[..2])
  expect tab.texts(css("#plan-orchard .room")) == ["Room for 2,750"]
  expect tab.attribute(css("#plan-orchard .term:nth-child(3) input"), "data-tip")
    == "1827: Wrens eat up to 338. Each survivor lays 1.4 eggs."
  expect tab.attribute(css("#plan-orchard .term:nth-child(13) input"), "data-tip")
    == "1837: Wrens eat up to 150. Another 1,000 emerge here. Each survivor lays 3.4 eggs."
}

// How many of a clutch's eggs the gold that shows above the birds stands for.
fn gold_above_birds(tab: BrowserTab, term: Int, eggs: Int) -> F64 {
  column = "#plan-orchard .clutch:first-of-type .term:nth-child({term})"
  gold = tab.bounding_box(css("{column} .cicadas"))
  birds_top = tab.bounding_box(css("{column} .boom")).y
  (birds_top - gold.y).clamp(0.0, gold.height) / gold.height * F64(eggs)
}

test "a small clutch that's sheltered by a large brood shows its survivors in gold" {
  tab = open_game(overlap_game[..2])
  slide_to(tab, :orchard, 140)
  tab.click("13 years in Orchard")
  wait(1s)
  expect forecasts(tab)[0].starts_with("1837: 19 eaten, 121 survive.")
  expect (gold_above_birds(tab, 13, 140) - 121.0).abs() < 3.0
}

test "a column's gold is what really survives, with or without company or a boom" {
  earlier = overlap_game[..2]
  tab = open_game(earlier)
  eggs = each(1, 60, 140, 300, 531)
  slide_to(tab, :orchard, eggs)
  wait(1s)
  for term in 1..=17 {
    var orchard = copy after(earlier).colony(:orchard)
    orchard.bury(eggs, term)
    for _ in 0..term { orchard = orchard.next_year() }

    own = orchard.history.filter(it => it.brood.laid == 1824)
    drawn = gold_above_birds(tab, term, eggs)

    // Three cicadas are a fifth of a pixel here.
    expect (drawn - F64(own[0].survivors)).abs() < 3.0
  }
}

test "the arrow keys show a column's tip, which alone says how large its company is" {
  tab = open_game(overlap_game[..2])
  tab.press_in("12 years in Orchard", "right")
  wait(1s)
  expect tab.texts(role(:tooltip))
    == ["1837: Wrens eat up to 150. Another 1,000 emerge here. Each survivor lays 3.4 eggs."]
}

test "the pointer shows a column's tip, even if another cycle has taken its term" {
  tab = open_tab("/")
  tab.click("Add a cycle in Orchard")
  term = each(15, 16)
  tab.hover(css("#plan-orchard .clutch:first-of-type .term:nth-child({term})"))
  wait(1s)
  expect tab.has_text(role(:tooltip), "{1803 + term}: Wrens eat up to")
}

test "a commission is marked on each of its own wood's charts, and its tip says what's wanted" {
  tab = open_game(["O 400/17", "O 1,428/17"])
  expect tab.texts(css("#plan-orchard .term:has(.wanted)")) == ["13", "17"]
  expect tab.count(css(".term .wanted")) == 2
  expect tab.attribute("13 years in Orchard", "data-tip")
    == "1850: Wrens eat up to 240. Each survivor lays 3.4 eggs. A commission wants 300 survivors."
  tab.click("Add a cycle in Orchard")
  expect tab.texts(css("#plan-orchard .term:has(.wanted)")) == ["13", "17", "13", "17"]
}

test "a commission's tip says when its term is too short to count" {
  (term, ending) = each((12, "300 survivors."), (13, "but a term under 10 years doesn't count."))
  tab = open_game(["O 400/17", "O 1,428/8", "O 1,000/{term}"])
  expect (tab.attribute("{22 - term} years in Orchard", "data-tip") else "").ends_with(ending)
}

test "a forecast speaks of one cicada in the singular" {
  tab = open_tab("/")
  slide_to(tab, :orchard, 61)
  expect forecasts(tab)[0] == "1820: 60 eaten, 1 survives. It lays 4 eggs."
  tab.click("1 year in Orchard")
  expect forecasts(tab)[0] == "1804: 60 eaten, 1 survives. It lays 1 egg."
  slide_to(tab, :orchard, 1)
  tab.click("Add a cycle in Orchard")
  expect (tab.attribute("1 year in Orchard, cycle 2", "data-tip") else "").contains(
    "1 emerges here"
  )

  crowded = open_game(overlap_game[..2])
  slide_to(crowded, :orchard, 4)
  crowded.click("13 years in Orchard")
  expect forecasts(crowded)[0].contains("3 survive. 1 interbreeds and loses the beat. The rest lay")
}
