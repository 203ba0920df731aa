import test_tabs { css }
import ../visits { open_game, opening }

with test_tabs

test "an answer crosses the square from its court's door to yours" {
  set_time_limit(120s)
  tab = open_game(moves: opening(0))
  tab.click("Next month")

  // Tulpen's door is the second in its row, and yours is the third.
  flight = tab.attribute(css(".parcel.for-you"), "style") else ""
  expect flight.contains("--from-x: 27%") and flight.contains("left: 47%")
}
