import json
import test_tabs { css, open_tab, role, wait }
import ./visits { click_each, open_game, opening }

with test_tabs

test "agreeing to end a month that another tab has ended doesn't end the next one too" {
  first = open_game(moves: opening(5))
  second = open_tab("/")
  for tab in [first, second] { tab.click("Next month") }
  second.click("Let it end")
  if first.is_visible("Let it end") { first.click("Let it end") }
  expect first.texts(css("#date")) == ["September 1784"]
}

test "every question goes when another tab changes the game" {
  set_time_limit(120s)
  tab = open_game(moves: opening(5))
  tab.click("Porcelain Fan")
  tab.click(each("Next month", "Sell for 28", "Start over"))
  expect tab.count(css("dialog")) == 1

  other = each(saves_from_another_tab(opening(5)))
  tab.store(:local, "diary", other)
  expect tab.count(css("dialog")) == 0 and tab.stored(:local, "diary") == other
}

// A tab that's frozen, or kept for the Back button, doesn't hear what other tabs save.
test "an old ending doesn't erase a game that it never heard of" {
  tab = open_game(moves: opening(24))
  tab.store(:local, "diary", json.encode(Diary(5, opening(2))), is_heard: false)
  tab.click("Accept another posting")
  expect tab.texts(css("#date")) == ["May 1784"]
}

const ways_to_change_the_game: List<List<Text>> = [
  ["Next month"],
  ["Start over", "Resign"],
  ["Porcelain Fan", "Sell for 28", "Sell it"],
  ["Porcelain Fan", "Have it traced"],
  ["Porcelain Fan", "Aurelle", "Risk it"],
  ["Porcelain Fan", "Aurelle", "Engrave their arms for 8"],
  ["Porcelain Fan", "Your embassy", "Invite Tulpen", "Serve dinner for 10"],
  ["Jade Goblet", "Repair for 5"],
  ["Magpie’s shop", "Porcelain Vase", "Buy for 12"],
]

test "no control changes a game that its tab hasn't shown, and the tab catches up instead" {
  set_time_limit(120s)
  played = opening(3) + [:sell(visits.amethyst_songbird)]
  tab = open_game(moves: played)
  other = each(saves_from_another_tab(played))
  tab.store(:local, "diary", other, is_heard: false)

  click_each(tab, each(ways_to_change_the_game))
  expect tab.stored(:local, "diary") == other
  expect tab.count(css("dialog")) == 0
  expect tab.texts(css("main")) == open_tab("/").texts(css("main"))
}

// Another edition may have moves that this one refuses or has never heard of, or no moves at all.
test "no other edition's save is replayed, whatever it holds and however it arrives" {
  set_time_limit(120s)
  label = each("", `"edition":0,`, `"edition":1000,`)
  rest = each(`"moves":["end_month"]`, `"moves":[{"sell":9}]`, `"moves":["duel"]`, `"log":7`)
  other = "\{{label}\"seed\":1,{rest}}"

  tab = open_game(moves: opening(1))
  tab.store(:local, "diary", other)
  for _ in 0..2 {
    expect tab.texts(role(:alert)) == [visits.rules_changed]
    expect tab.texts(css("#date")) == ["March 1784"] and tab.stored(:local, "diary") == other
    tab.reload()
  }
}

test "a tab that missed a save that it can't play tells of it before saving over it" {
  tab = open_tab("/")
  if each(false, true) {
    tab.store(:local, "diary", json.encode(Diary(1, opening(1))))
  }

  (other, notice) = each(
    (`{"edition":1000,"seed":1,"moves":["duel"]}`, visits.rules_changed),
    ("nonsense", visits.unreadable),
  )
  tab.store(:local, "diary", other, is_heard: false)

  tab.click("Next month")
  expect tab.stored(:local, "diary") == other
  expect tab.texts(role(:alert)) == [notice]
}

test "a save that turns unreadable under an open tab gives a new game there too" {
  tab = open_game(moves: opening(2))
  tab.store(:local, "diary", json.encode(Diary(1, opening(25))))
  expect tab.texts(role(:alert)) == [visits.unreadable]
  expect tab.texts(css("#date")) == ["March 1784"]

  tab.click("Next month")
  tab.reload()
  expect tab.texts(css("#date")) == ["April 1784"] and tab.count(role(:alert)) == 0
}

test "a question or a room goes when its game can no longer be played" {
  set_time_limit(120s)
  tab = open_game(moves: opening(5))
  tab.click(each("Next month", "Dunmarrow"))
  expect tab.count(css("dialog")) == 1
  tab.store(:local, "diary", each("nonsense", `{"edition":1000}`))
  expect tab.count(css("dialog")) == 0
}

test "the notice is about the latest save, and the new game goes on even if it can't be saved" {
  set_time_limit(120s)
  tab = open_tab("/")
  tab.store(:local, "diary", `{"edition":1000}`)
  is_damaged = each(false, true)
  if is_damaged { tab.store(:local, "diary", "nonsense") }
  expect tab.is_visible(if is_damaged { visits.unreadable } else { visits.rules_changed })

  tab.set_storage_full(true)
  tab.click("Next month")
  wait(1s)
  tab.click("Next month")
  expect tab.texts(css("#date")) == ["May 1784"]
}

// It has made a move, or ended the month, or made the same moves in a deal that allows them too.
fn saves_from_another_tab(played: List<Move>) -> List<Text> {
  diaries = [
    Diary(1, played + [:inquire(visits.jade_goblet)]),
    Diary(1, played + [:end_month]),
    Diary(15, played),
  ]
  diaries.map(diary => json.encode(diary))
}
