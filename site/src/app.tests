import test_tabs { open_tab }

with test_tabs

test "the rules open and close" {
  tab = open_tab("/")
  tab.click("Rules")
  expect tab.is_visible("Advice to a young investor")
  tab.click("Back to the woods")
  expect not tab.is_visible("Advice to a young investor")
}
