import test_tabs { css, open_tab }
import ./visits { open_game, opening }

with test_tabs

test "agreeing to end a month that another tab has ended doesn't end the next one too" {
  first = open_game(moves: opening(5))
  second = open_tab("/")
  for tab in [first, second] { tab.click("Next month") }
  second.click("Let it end")
  if first.is_visible("Let it end") { first.click("Let it end") }
  expect first.texts(css("#date")) == ["September 1784"]
}
