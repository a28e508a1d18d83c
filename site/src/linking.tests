import test_tabs { BrowserTab, css, open_tab }
import ./support/tabs { open_game, slide_to }

with test_tabs

test "the woods' terms move together until they're unlinked" {
  tab = open_tab("/")
  tab.click("13 years in Orchard")
  expect tab.is_checked("13 years in Old Forest")
  tab.click("Change every wood's term together")
  tab.click("7 years in Orchard")
  expect tab.is_checked("7 years in Orchard") and tab.is_checked("13 years in Old Forest")
}

fn notes(tab: BrowserTab) -> List<Text> { tab.texts(css(".behind")).filter(it => it != "") }

test "a wood that can't follow a linked term says why, for as long as that's so" {
  tab = open_tab("/")
  tab.click("Add a cycle in Orchard")
  expect notes(tab).is_empty()
  tab.click("16 years in Old Forest")
  expect tab.is_checked("17 years in Orchard") and tab.is_checked("16 years in Willow Creek")
  slide_to(tab, :orchard, 150)
  expect notes(tab) == ["Orchard stays at 17 years, because another of its cycles already has 16."]

  tab.click(
    each(
      "15 years in Old Forest",
      "15 years in Orchard, cycle 2",
      "Remove Orchard, cycle 2",
      "Change every wood's term together",
    )
  )
  expect notes(tab).is_empty()
}

test "a term that was linked in another generation leaves no wood behind" {
  tab = open_game(["O 400/17"])
  tab.click("16 years in Orchard")
  tab.click("Take back")
  tab.click("Add a cycle in Orchard")
  expect tab.is_checked("16 years in Orchard, cycle 2") and notes(tab).is_empty()
}
