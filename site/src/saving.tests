// Saving and loading, in one tab and in several, and what comes of a save that can't be played.
import json
import test_tabs { css, open_tab, role, wait }
import ./rules/deal { copper_vase }
import ./rules/moves { Diary, Move, edition }
import ./visits { click_each, open_game, opening, rules_changed, unreadable }

with test_tabs

test "a first game keeps its deal when it's reloaded" {
  tab = open_tab("/")
  tab.click("Next month")
  gossip = tab.texts(css(".rumors li"))
  tab.reload()
  expect gossip.size > 0 and tab.texts(css(".rumors li")) == gossip
}

test "a save opens as it stood, with its gossip, but not if it's of the last edition" {
  played = `"seed":4,"moves":[{"give":[1,"dunmarrow"]},{"give":[2,"serenza"]},`
    + `{"give":[0,"hochstolz"]},"end_month","end_month",{"inquire":11},{"give":[11,"kinsai"]},`
    + `"end_month",{"inquire":46},"end_month",{"inquire":33},{"attend":46},{"sell":33}]}`
  tab = open_tab("/")
  tab.store(:local, "diary", `{"edition":4,` + played)
  tab.reload()
  expect tab.texts(role(:alert)) == [rules_changed] and tab.texts(css("#date")) == ["March 1784"]

  tab.store(:local, "diary", `{"edition":5,` + played)
  tab.reload()
  expect tab.count(role(:alert)) == 0 and tab.texts(css("#date")) == ["July 1784"]
  expect tab.texts(css("#purse")) == ["30"] and tab.texts(css("#fortune")) == ["159"]
  tab.click("Silver Songbird")
  expect tab.texts(css(".history blockquote"))
    == ["May 1784: A chirping parcel left Dunmarrow for Hochstolz."]
}

test "a damaged save gives a new game" {
  tab = open_tab("/")
  damaged = each(
    "nonsense",
    `{"edition":NOW,"seed":1,"moves":[{"sell":64}]}`,
    `{"edition":NOW,"seed":1,"moves":[{"sell":9}]}`,
    `{"edition":NOW,"moves":["end_month"]}`,
    `{"edition":NOW,"seed":1}`,
  )
  tab.store(:local, "diary", damaged.replace("NOW", "{edition}"))
  tab.reload()
  expect tab.texts(role(:alert)) == [unreadable]
  expect tab.count(css("#cupboard .piece")) == 3 and tab.texts(css("#purse")) == ["0"]
}

test "you're told when your save can't be read" {
  tab = open_tab("/")
  tab.store(:local, "diary", `{"seed":5,"moves":["end_month","end_mo`)
  tab.reload()
  expect tab.texts(role(:alert)) == [unreadable]

  tab.click("Next month")
  expect tab.count(role(:alert)) == 0
  expect tab.stored(:local, "diary.unread") == `{"seed":5,"moves":["end_month","end_mo`
}

test "a save from before there were editions gives way to a new game, and you're told why" {
  set_time_limit(120s)
  tab = open_tab("/")
  tab.store(:local, "diary", `{"seed":1,"moves":[{"give":[1,"tulpen"]},"end_month"]}`)
  tab.reload()
  expect tab.texts(role(:alert)) == [rules_changed]
  expect tab.texts(css("#date")) == ["March 1784"] and tab.count(css("#cupboard .piece")) == 3

  click_each(tab, ["Porcelain Vase", "Hochstolz", "Present it"])
  tab.click("Take your leave")
  expect tab.count(role(:alert)) == 0
  tab.reload()
  expect tab.texts(css("#at-hochstolz small")) == ["Answers in June"]
  expect tab.count(css("#cupboard .piece")) == 2 and tab.count(role(:alert)) == 0
}

test "a save that sells the same vase twice can't be read" {
  tab = open_game(moves: [:sell(copper_vase), :sell(copper_vase)])
  expect tab.texts(role(:alert)) == [unreadable]
  expect tab.count(css("#cupboard .piece")) == 3 and tab.texts(css("#purse")) == ["0"]

  tab.click("Next month")
  tab.reload()
  expect tab.texts(css("#date")) == ["April 1784"] and tab.count(role(:alert)) == 0
}

test "the game goes on when it can't be saved" {
  tab = open_tab("/")
  tab.set_storage_full(true)
  tab.click("Next month")
  wait(1s)
  tab.click("Next month")
  expect tab.texts(css("#date")) == ["May 1784"]
}

test "two tabs can't give the same vase twice" {
  first = open_game()
  second = open_tab("/")
  for (tab, court) in [(first, "Tulpen"), (second, "Dunmarrow")] {
    tab.click("Copper Vase")
    tab.click(court)
  }

  expect second.is_visible("Present it")
  first.click("Present it")
  expect not second.is_visible("Present it")
  expect second.texts(css("#at-tulpen small")) == ["Answers in April"]
}

test "agreeing to end a month that another tab has ended doesn't end the next one too" {
  first = open_game(moves: opening(5))
  second = open_tab("/")
  for tab in [first, second] { tab.click("Next month") }
  second.click("Let it end")
  if first.is_visible("Let it end") { first.click("Let it end") }
  expect first.texts(css("#date")) == ["September 1784"]
}

test "every question goes when another tab changes the game" {
  set_time_limit(120s)
  tab = open_game(moves: opening(5))
  tab.click("Porcelain Fan")
  tab.click(each("Next month", "Sell for 28", "Start over"))
  expect tab.count(css("dialog")) == 1

  other = each(saves_from_another_tab(opening(5)))
  tab.store(:local, "diary", other)
  expect tab.count(css("dialog")) == 0 and tab.stored(:local, "diary") == other
}

// A tab that's frozen, or kept for the Back button, doesn't hear what other tabs save.
test "an old ending doesn't erase a game that it never heard of" {
  tab = open_game(moves: opening(24))
  tab.store(:local, "diary", json.encode(Diary(5, opening(2))), is_heard: false)
  tab.click("Accept another posting")
  expect tab.texts(css("#date")) == ["May 1784"]
}

const ways_to_change_the_game: List<List<Text>> = [
  ["Next month"],
  ["Start over", "Resign"],
  ["Porcelain Fan", "Sell for 28", "Sell it"],
  ["Porcelain Fan", "Have it traced"],
  ["Porcelain Fan", "Aurelle", "Risk it"],
  ["Porcelain Fan", "Aurelle", "Engrave their arms for 8"],
  ["Porcelain Fan", "Your embassy", "Invite Tulpen", "Serve dinner for 10"],
  ["Jade Goblet", "Repair for 5"],
  ["Magpie’s shop", "Porcelain Vase", "Buy for 12"],
]

test "no control changes a game that its tab hasn't shown, and the tab catches up instead" {
  set_time_limit(120s)
  played = opening(3) + [:sell(visits.amethyst_songbird)]
  tab = open_game(moves: played)
  other = each(saves_from_another_tab(played))
  tab.store(:local, "diary", other, is_heard: false)

  click_each(tab, each(ways_to_change_the_game))
  expect tab.stored(:local, "diary") == other
  expect tab.count(css("dialog")) == 0
  expect tab.texts(css("main")) == open_tab("/").texts(css("main"))
}

// Another edition may have moves that this one refuses or has never heard of, or no moves at all.
test "no other edition's save is replayed, whatever it holds and however it arrives" {
  set_time_limit(120s)
  label = each("", `"edition":0,`, `"edition":1000,`)
  rest = each(`"moves":["end_month"]`, `"moves":[{"sell":9}]`, `"moves":["duel"]`, `"log":7`)
  other = "\{{label}\"seed\":1,{rest}}"

  tab = open_game(moves: opening(1))
  tab.store(:local, "diary", other)
  for _ in 0..2 {
    expect tab.texts(role(:alert)) == [rules_changed]
    expect tab.texts(css("#date")) == ["March 1784"] and tab.stored(:local, "diary") == other
    tab.reload()
  }
}

test "a tab that missed a save that it can't play tells of it before saving over it" {
  tab = open_tab("/")
  if each(false, true) {
    tab.store(:local, "diary", json.encode(Diary(1, opening(1))))
  }

  (other, notice) =
    each((`{"edition":1000,"seed":1,"moves":["duel"]}`, rules_changed), ("nonsense", unreadable))
  tab.store(:local, "diary", other, is_heard: false)

  tab.click("Next month")
  expect tab.stored(:local, "diary") == other
  expect tab.texts(role(:alert)) == [notice]
}

test "a save that turns unreadable under an open tab gives a new game there too" {
  tab = open_game(moves: opening(2))
  tab.store(:local, "diary", json.encode(Diary(1, opening(25))))
  expect tab.texts(role(:alert)) == [unreadable]
  expect tab.texts(css("#date")) == ["March 1784"]

  tab.click("Next month")
  tab.reload()
  expect tab.texts(css("#date")) == ["April 1784"] and tab.count(role(:alert)) == 0
}

test "a question or a room goes when its game can no longer be played" {
  set_time_limit(120s)
  tab = open_game(moves: opening(5))
  tab.click(each("Next month", "Dunmarrow"))
  expect tab.count(css("dialog")) == 1
  tab.store(:local, "diary", each("nonsense", `{"edition":1000}`))
  expect tab.count(css("dialog")) == 0
}

test "the notice is about the latest save, and the new game goes on even if it can't be saved" {
  set_time_limit(120s)
  tab = open_tab("/")
  tab.store(:local, "diary", `{"edition":1000}`)
  is_damaged = each(false, true)
  if is_damaged { tab.store(:local, "diary", "nonsense") }
  expect tab.is_visible(if is_damaged { unreadable } else { rules_changed })

  tab.set_storage_full(true)
  tab.click("Next month")
  wait(1s)
  tab.click("Next month")
  expect tab.texts(css("#date")) == ["May 1784"]
}

// It has made a move, or ended the month, or made the same moves in a deal that allows them too.
fn saves_from_another_tab(played: List<Move>) -> List<Text> {
  diaries = [
    Diary(1, played + [:inquire(visits.jade_goblet)]),
    Diary(1, played + [:end_month]),
    Diary(15, played),
  ]
  diaries.map(diary => json.encode(diary))
}
