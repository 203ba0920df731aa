// Whatever brings a new month, an ending or a new game, it opens at its top.
import json
import test_tabs { BrowserTab, css, wait }
import ./rules/moves { Diary, Move }
import ./rules/players
import ./visits {
  click_each, is_on_screen, lies_within, open_before_eighth_treaty, open_game, opening, sign_with,
}

with test_tabs

// The desk scrolls only on the last, which is short enough for the page to scroll too.
const screens = [(390, 750), (1366, 500)]

fn scroll_to_the_foot(tab: BrowserTab) {
  if tab.is_visible("Older gossip") {
    tab.click("Older gossip")
    tab.scroll_by(css("aside"), 0.0, 9000.0)
  }

  tab.scroll_by(css("main"), 0.0, 9000.0)
  expect page_scroll(tab) > 0.0
}

fn page_scroll(tab: BrowserTab) -> F64 { -tab.bounding_box(css(".page")).y }

fn is_at_the_top(tab: BrowserTab) -> Bool {
  wait(100ms)
  if page_scroll(tab) != 0.0 { return false }
  desk = css("aside")
  not tab.is_visible(desk) or tab.bounding_box(css("aside h2")).y > tab.bounding_box(desk).y
}

// How many months have ended, and what's then clicked.
const ways_to_something_new: List<(Size, List<Text>)> = [
  (11, ["Next month"]),
  (12, ["Next month", "Let it end"]),
  (23, ["Sail home", "Let it end"]),
  (0, ["Start over", "Resign"]),
  (12, ["Start over", "Resign"]),
  (24, ["Start over", "Resign"]),
  (24, ["Accept another posting"]),
]

test "every control that brings something new opens it at its top" {
  set_time_limit(180s)
  (months, controls) = each(ways_to_something_new)
  (width, height) = each(screens)
  tab = open_game(moves: opening(months))
  tab.resize(width, height)
  scroll_to_the_foot(tab)
  click_each(tab, controls)
  expect is_at_the_top(tab)
}

test "whatever another tab or a reload brings opens at its top too" {
  set_time_limit(180s)
  (width, height) = each(screens)
  tab = open_game(moves: opening(12))
  tab.resize(width, height)
  for diary in [Diary(1, opening(13)), Diary(2, opening(13)), Diary(2, opening(24))] {
    scroll_to_the_foot(tab)
    tab.store(:local, "diary", json.encode(diary))
    expect is_at_the_top(tab)
  }

  scroll_to_the_foot(tab)
  tab.store(:local, "diary", `{"edition":1}`, is_heard: false)
  tab.reload()
  expect tab.is_visible(visits.rules_changed) and is_at_the_top(tab)
}

test "a new month's letters are in sight, though the desk was scrolled to old gossip" {
  set_time_limit(120s)
  tab = open_game(moves: opening(12))
  tab.resize(1366, 768)
  tab.click("Older gossip")
  tab.scroll_by(css("aside"), 0.0, 1000.0)
  desk = tab.bounding_box(css("aside"))
  expect not lies_within(tab.bounding_box(css("aside h2")), desk)

  click_each(tab, ["Next month", "Let it end"])
  for words in ["The April post", "You never answered Serenza for the Gold Saber. −28 credit."] {
    expect lies_within(tab.bounding_box(css("aside :is(h2, p)", text: words)), desk)
  }
}

test "on a phone, an eighth treaty's verdict is in sight, and so are the next game's vases" {
  set_time_limit(120s)
  (tab, court) = open_before_eighth_treaty(players.whole_game(22, :festive))
  tab.resize(390, 750)
  sign_with(tab, court)
  expect not is_on_screen(tab, css("h1"), 390, 750)
  tab.click("Write to the Minister")
  expect tab.is_visible("Cast in bronze") and is_on_screen(tab, css("main > h2, .letter"), 390, 750)

  ways_to_start: List<List<Text>> = [["Accept another posting"], ["Start over", "Resign"]]
  for controls in ways_to_start {
    tab.scroll_by(css("main"), 0.0, 9000.0)
    expect not is_on_screen(tab, css("h1"), 390, 750)
    click_each(tab, controls)
    expect tab.count(css(".piece")) == 3 and is_on_screen(tab, css(".piece"), 390, 750)
  }
}

test "an eighth treaty's ending opens at its top, even if you scroll behind the room" {
  set_time_limit(180s)
  (width, height) = each(screens)
  (tab, court) = open_before_eighth_treaty(players.whole_game(22, :festive))
  tab.resize(width, height)
  scroll_to_the_foot(tab)
  sign_with(tab, court)
  tab.scroll_by(css("dialog"), 0.0, 9000.0)
  tab.press(each("enter", "escape"))
  expect tab.count(css("dialog")) == 0 and is_at_the_top(tab)
}

test "a present or a look at the rules leaves the page where it was" {
  set_time_limit(180s)
  present: List<Text> = ["Zaffara", css("dialog .piece"), "Risk it", "Take your leave"]
  look: List<Text> = ["How to play", "Close"]
  (months, controls) = each((1, present), (24, look))
  tab = open_game(moves: opening(months))
  tab.resize(390, 750)
  scroll_to_the_foot(tab)
  click_each(tab, controls)
  expect not is_at_the_top(tab)
}
