import json
import test_tabs { BrowserTab, css, open_blank_tab }
import ../rules/moves { Diary, Move }
import ../rules/treasure { TreasureId, id_of, name_of }
import ../visits { click_each, is_on_screen, moves_until, open_game, opening }

with test_tabs

// What the page forecast just before the automatic player gave this present.
fn forecast(id: TreasureId, court: Court) -> Text {
  tab = open_game(moves: moves_until(move => move == :give(id, court)))
  tab.click(name_of(id))
  tab.click(words.country(court))
  tab.texts(css(".forecast")).join("")
}

test "you're told when a court has nothing finer, even if its answer would meet you on the quay" {
  expect forecast(id_of(:jade, :songbird), :aurelle).starts_with(
    "+28 credit. They have nothing finer to send. Unless they find something by March,"
  )
}

test "you're told when an answer would come too late" {
  expect forecast(id_of(:copper, :goblet), :borovia)
    == "+83 credit. You will have sailed home before they answer."
}

test "the keyboard can find out what engraving would do, before you can afford it" {
  set_time_limit(120s)
  tab = open_game()
  tab.click("Lacquer Vase")
  tab.click("Serenza")
  tab.focus("Present it")
  for _ in 0..2 { tab.press("tab") }
  expect tab.is_focused("Engrave their arms for 8")
  description = tab.attribute("Engrave their arms for 8", "aria-describedby") else "nothing"
  expect tab.texts(css("#{description}")) == ["Engraved, they would value it at 38."]
}

fn tap_each(tab: BrowserTab, controls: [Text]) {
  for control in controls { tab.tap(control) }
}

test "a touch screen shows what engraving would do, with an empty purse and no pressing" {
  set_time_limit(120s)
  tab = open_blank_tab()
  tab.add_touch_screen()
  tab.resize(360, 740)
  tab.visit("/")
  tab.store(:local, "diary", json.encode(Diary(1, [])))
  tab.reload()
  tap_each(tab, ["Porcelain Vase", "Hochstolz"])
  expect tab.texts(css(".appraisal b")) == ["36"] and tab.is_disabled("Engrave their arms for 6")
  expect tab.is_visible("Engraved, they would value it at 45.")
  expect is_on_screen(tab, "Engrave their arms for 6", 360, 740)
  expect is_on_screen(tab, css("#if-engraved"), 360, 740)

  tap_each(tab, ["Close", "Lacquer Vase", "Sell for 12", "Sell it", "Porcelain Vase", "Hochstolz"])
  tab.tap("Engrave their arms for 6")
  expect tab.texts(css(".appraisal b, .purse b")) == ["6", "45"]
  expect not tab.is_visible(css("#if-engraved"))
}

// The songbird is cracked, and bears a rival's arms. The fan is neither.
test "wherever engraving is offered, a phone shows the value that it then turns out to give" {
  set_time_limit(180s)
  played = opening(4) + [:sell(visits.jade_goblet), :engrave(visits.amethyst_songbird, :kinsai)]
  tab = open_game(moves: played + [:sell(id_of(:gold, :fan))])
  tab.resize(360, 740)
  (present, price) = each(("Amethyst Songbird", 15), ("Porcelain Fan", 8))
  click_each(tab, [present, each("Borovia", "Attend")])
  foretold = tab.texts(css("#if-engraved b"))
  expect foretold.size == 1 and foretold != tab.texts(css(".appraisal b"))
  expect not tab.overflows_horizontally(css("dialog"))

  tab.click("Engrave their arms for {price}")
  expect tab.texts(css(".appraisal b")) == foretold
}

// On this seed Serenza, which answers in two months, has a wedding in November 1784.
test "an offer to the host warns you if its answer would come after the celebration" {
  warning = "If you give it now, you can’t attend their wedding in November, since they will still owe you an answer."
  (month, is_too_late) = each((7, false), (8, true), (9, true), (10, false))
  tab = open_game(moves: List.filled(month - 1, Move.end_month), seed: 1134)
  click_each(tab, ["Copper Vase", "Serenza"])
  expect tab.is_enabled("Present it") and tab.is_visible(warning) == is_too_late
}

test "there's no such warning for an answer or a sure offense, which put the host in no debt" {
  var tab = open_game(moves: opening(3))
  click_each(tab, ["Porcelain Fan", "Dunmarrow"])
  expect tab.has_text(css(".forecast"), "It settles what you owe") and tab.count(css(".clash")) == 0

  tab = open_game(moves: opening(11) + [:inquire(id_of(:gold, :saber))])
  click_each(tab, ["Gold Saber", "Zaffara"])
  expect tab.is_enabled("Give offense") and tab.count(css(".clash")) == 0
  tab.click(css("dialog [aria-label='Porcelain Fan']"))
  expect tab.count(css(".clash")) == 1
}
