// Starting over, and what has to hold on every screen.
import test_tabs { css }
import ./visits { click_each, open_game, opening }

with test_tabs

test "starting over asks first" {
  tab = open_game(moves: opening(2))
  tab.click("Start over")
  tab.click("Stay on")
  expect tab.texts(css("#date")) == ["May 1784"]
  tab.click("Start over")
  tab.click("Resign")
  tab.reload()
  expect tab.texts(css("#date")) == ["March 1784"] and tab.is_visible("Your instructions")
}

test "on every screen, whatever has a tooltip can take the keyboard's focus" {
  set_time_limit(120s)

  // How to play explains a question mark, and an audience spells out your credit.
  mouse_only = css("[data-tip]:not(button:enabled, [tabindex='0'], .doubt, .credit)")
  tab = open_game(moves: opening(3) + [:inquire(visits.jade_goblet)])
  expect tab.count(mouse_only) == 0
  tab.click("Porcelain Fan")
  for door in ["Zaffara", "Your embassy", "Magpie’s shop", "Gift register", "How to play"] {
    tab.click(door)
    expect tab.count(mouse_only) == 0
    tab.click("Close")
  }

  at_a_party = open_game(moves: opening(4))
  click_each(at_a_party, ["Jade Goblet", "Attend"])
  expect at_a_party.count(mouse_only) == 0
  expect open_game(moves: opening(24)).count(mouse_only) == 0
}

test "no button keeps a figure in its tooltip, where a finger couldn't find it without pressing" {
  set_time_limit(120s)
  has_a_digit = List.filled_by(10, digit => "[data-tip*='{digit}']").join(", ")
  hidden_figures = css(":is(button, button *):is({has_a_digit})")
  tab = open_game(moves: opening(4))
  tab.click("Amethyst Songbird")
  for door in ["Zaffara", "Attend", "Your embassy", "Magpie’s shop"] {
    tab.click(door)
    expect tab.count(hidden_figures) == 0
    tab.click("Close")
  }
}

test "every screen fits a phone" {
  set_time_limit(180s)
  tab = open_game(moves: opening(3))
  tab.resize(360, 740)
  tab.click("Amethyst Songbird")
  expect not tab.overflows_horizontally(css("html"))
  for door in ["Zaffara", "Your embassy", "Magpie’s shop", "Gift register", "How to play"] {
    tab.click(door)
    expect not tab.overflows_horizontally(css("dialog"))
    tab.click("Close")
  }
}

test "random clicking breaks nothing" {
  set_time_limit(180s)
  open_game(moves: opening(3) + [:sell(visits.amethyst_songbird)]).run_random_steps(80)
}
