import test_tabs { css, open_tab, role, wait }
import ./rules/deal { copper_vase }
import ./rules/moves { edition }
import ./visits { click_each, open_game, opening, rules_changed, unreadable }

with test_tabs

test "you arrive with three vases, one of them cracked" {
  tab = open_tab("/")
  expect tab.texts(css("#cupboard .ticket"))
    == ["Porcelain Vase 24", "Copper Vase 20", "Lacquer Vase 20"]
  expect tab.count(css("#cupboard .crack")) == 1
  expect tab.count(css("[aria-label='Lacquer Vase'] .crack")) == 1
}

test "picking a treasure shows what each court would make of it" {
  tab = open_tab("/")
  tab.click("Copper Vase")
  expect tab.texts(css(".verdict .value")).map(tag => tag.replace("values it at ", ""))
    == ["12", "20", "♥ 30", "20", "20", "20", "♥ 30", "20"]
  expect tab.count(css(".verdict.is-safe")) == 8
  tab.click("Copper Vase")
  expect tab.count(css(".verdict")) == 0
}

test "starting over asks first" {
  tab = open_game(moves: opening(2))
  tab.click("Start over")
  tab.click("Stay on")
  expect tab.texts(css("#date")) == ["May 1784"]
  tab.click("Start over")
  tab.click("Resign")
  tab.reload()
  expect tab.texts(css("#date")) == ["March 1784"] and tab.is_visible("Your instructions")
}

test "two tabs can't give the same vase twice" {
  first = open_game()
  second = open_tab("/")
  for (tab, court) in [(first, "Tulpen"), (second, "Dunmarrow")] {
    tab.click("Copper Vase")
    tab.click(court)
  }

  expect second.is_visible("Present it")
  first.click("Present it")
  expect not second.is_visible("Present it")
  expect second.texts(css("#at-tulpen small")) == ["Answers in April"]
}

test "a first game keeps its deal when it's reloaded" {
  tab = open_tab("/")
  tab.click("Next month")
  gossip = tab.texts(css(".rumors li"))
  tab.reload()
  expect gossip.size > 0 and tab.texts(css(".rumors li")) == gossip
}

test "a save opens as it stood, with its gossip, but not if it's of the last edition" {
  played = `"seed":4,"moves":[{"give":[1,"dunmarrow"]},{"give":[2,"serenza"]},`
    + `{"give":[0,"hochstolz"]},"end_month","end_month",{"inquire":11},{"give":[11,"kinsai"]},`
    + `"end_month",{"inquire":46},"end_month",{"inquire":33},{"attend":46},{"sell":33}]}`
  tab = open_tab("/")
  tab.store(:local, "diary", `{"edition":4,` + played)
  tab.reload()
  expect tab.texts(role(:alert)) == [rules_changed] and tab.texts(css("#date")) == ["March 1784"]

  tab.store(:local, "diary", `{"edition":5,` + played)
  tab.reload()
  expect tab.count(role(:alert)) == 0 and tab.texts(css("#date")) == ["July 1784"]
  expect tab.texts(css("#purse")) == ["30"] and tab.texts(css("#fortune")) == ["159"]
  tab.click("Silver Songbird")
  expect tab.texts(css(".history blockquote"))
    == ["May 1784: A chirping parcel left Dunmarrow for Hochstolz."]
}

test "a damaged save gives a new game" {
  tab = open_tab("/")
  damaged = each(
    "nonsense",
    `{"edition":NOW,"seed":1,"moves":[{"sell":64}]}`,
    `{"edition":NOW,"seed":1,"moves":[{"sell":9}]}`,
    `{"edition":NOW,"moves":["end_month"]}`,
    `{"edition":NOW,"seed":1}`,
  )
  tab.store(:local, "diary", damaged.replace("NOW", "{edition}"))
  tab.reload()
  expect tab.texts(role(:alert)) == [unreadable]
  expect tab.count(css("#cupboard .piece")) == 3 and tab.texts(css("#purse")) == ["0"]
}

test "you're told when your save can't be read" {
  tab = open_tab("/")
  tab.store(:local, "diary", `{"seed":5,"moves":["end_month","end_mo`)
  tab.reload()
  expect tab.texts(role(:alert)) == [unreadable]

  tab.click("Next month")
  expect tab.count(role(:alert)) == 0
  expect tab.stored(:local, "diary.unread") == `{"seed":5,"moves":["end_month","end_mo`
}

test "a save from before there were editions gives way to a new game, and you're told why" {
  set_time_limit(120s)
  tab = open_tab("/")
  tab.store(:local, "diary", `{"seed":1,"moves":[{"give":[1,"tulpen"]},"end_month"]}`)
  tab.reload()
  expect tab.texts(role(:alert)) == [rules_changed]
  expect tab.texts(css("#date")) == ["March 1784"] and tab.count(css("#cupboard .piece")) == 3

  click_each(tab, ["Porcelain Vase", "Hochstolz", "Present it"])
  tab.click("Take your leave")
  expect tab.count(role(:alert)) == 0
  tab.reload()
  expect tab.texts(css("#at-hochstolz small")) == ["Answers in June"]
  expect tab.count(css("#cupboard .piece")) == 2 and tab.count(role(:alert)) == 0
}

test "a save that sells the same vase twice can't be read" {
  tab = open_game(moves: [:sell(copper_vase), :sell(copper_vase)])
  expect tab.texts(role(:alert)) == [unreadable]
  expect tab.count(css("#cupboard .piece")) == 3 and tab.texts(css("#purse")) == ["0"]

  tab.click("Next month")
  tab.reload()
  expect tab.texts(css("#date")) == ["April 1784"] and tab.count(role(:alert)) == 0
}

test "the game goes on when it can't be saved" {
  tab = open_tab("/")
  tab.set_storage_full(true)
  tab.click("Next month")
  wait(1s)
  tab.click("Next month")
  expect tab.texts(css("#date")) == ["May 1784"]
}

test "on every screen, whatever has a tooltip can take the keyboard's focus" {
  set_time_limit(120s)

  // How to play explains a question mark, and an audience spells out your credit.
  mouse_only = css("[data-tip]:not(button:enabled, [tabindex='0'], .doubt, .credit)")
  tab = open_game(moves: opening(3) + [:inquire(visits.jade_goblet)])
  expect tab.count(mouse_only) == 0
  tab.click("Porcelain Fan")
  for door in ["Zaffara", "Your embassy", "Magpie’s shop", "Gift register", "How to play"] {
    tab.click(door)
    expect tab.count(mouse_only) == 0
    tab.click("Close")
  }

  at_a_party = open_game(moves: opening(4))
  click_each(at_a_party, ["Jade Goblet", "Attend"])
  expect at_a_party.count(mouse_only) == 0
  expect open_game(moves: opening(24)).count(mouse_only) == 0
}

test "no button keeps a figure in its tooltip, where a finger couldn't find it without pressing" {
  set_time_limit(120s)
  has_a_digit = List.filled_by(10, digit => "[data-tip*='{digit}']").join(", ")
  hidden_figures = css(":is(button, button *):is({has_a_digit})")
  tab = open_game(moves: opening(4))
  tab.click("Amethyst Songbird")
  for door in ["Zaffara", "Attend", "Your embassy", "Magpie’s shop"] {
    tab.click(door)
    expect tab.count(hidden_figures) == 0
    tab.click("Close")
  }
}

test "every screen fits a phone" {
  set_time_limit(180s)
  tab = open_game(moves: opening(3))
  tab.resize(360, 740)
  tab.click("Amethyst Songbird")
  expect not tab.overflows_horizontally(css("html"))
  for door in ["Zaffara", "Your embassy", "Magpie’s shop", "Gift register", "How to play"] {
    tab.click(door)
    expect not tab.overflows_horizontally(css("dialog"))
    tab.click("Close")
  }
}

test "random clicking breaks nothing" {
  set_time_limit(180s)
  open_game(moves: opening(3) + [:sell(visits.amethyst_songbird)]).run_random_steps(80)
}
