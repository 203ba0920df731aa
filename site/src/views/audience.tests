import test_tabs { css }
import ../rules/deal { porcelain_vase }
import ../rules/game { last_month }
import ../rules/moves { Diary, Move }
import ../visits { click_each, open_game, opening }

with test_tabs

test "a present is appraised, given and bowed to, and outlasts a reload" {
  set_time_limit(120s)
  tab = open_game()
  tab.click("Porcelain Vase")
  tab.click("Hochstolz")
  expect tab.texts(css(".appraisal"))
    == ["They value the Porcelain Vase at 36, since they love porcelain (+50%)."]
  expect tab.texts(css(".forecast"))
    == ["+7 credit. In June they send something finer, as near to 57 as they have."]

  tab.click("Present it")
  expect tab.texts(css(".outcome")) == ["+7 credit. They will answer the Porcelain Vase in June."]
  expect tab.is_visible("A nod")
  tab.click("Take your leave")

  tab.reload()
  expect tab.texts(css("#cupboard .ticket")) == ["Copper Vase 20", "Lacquer Vase 20"]
  expect tab.texts(css("#at-hochstolz .plate > *")) == ["Hochstolz", "7/120", "Answers in June"]
  expect tab.count(css("#at-hochstolz .torso[style*='-4deg']")) == 1
}

test "a court that is choosing its answer takes no second present" {
  tab = open_game(moves: [:give(porcelain_vase, :hochstolz)])
  tab.click("Copper Vase")
  tab.click("Hochstolz")
  expect tab.is_visible("Our reply is being mobilized.") and not tab.is_visible("Present it")
}

test "a present can be chosen at the door, and leaving gives nothing away" {
  tab = open_game()
  tab.click("Aurelle")
  tab.click(css("dialog [aria-label='Copper Vase']"))
  expect tab.texts(css(".forecast"))
    == ["+5 credit. In June they send the next finer thing that they have."]
  tab.press("escape")
  expect tab.count(css("dialog")) == 0 and tab.count(css("#cupboard .piece")) == 3
}

test "a court's own present has to be answered with a finer one" {
  tab = open_game(moves: opening(2) + [:inquire(visits.jade_goblet)])
  tab.click("Gold Fan")
  tab.click("Dunmarrow")
  expect tab.has_text(
    css(".debt"),
    "By the end of August they expect something that they value above 32.",
  )
  expect tab.is_visible("It isn’t fine enough to answer their present.")
    and tab.is_disabled("Give offense")

  tab.click(css("dialog [aria-label='Jade Goblet']"))
  tab.click("Present it")
  expect tab.texts(css(".outcome"))
    == ["+16 credit. The Jade Goblet answers their present, and you are even."]
}

test "a gamble on an untraced treasure can be found out" {
  tab = open_game(moves: opening(2))
  tab.click("Porcelain Fan")
  tab.click("Kinsai")
  expect tab.texts(css(".advice"))
    == ["Its history has gaps. If they know it, you lose the treasure and 30 credit."]
  tab.click("Risk it")
  expect tab.texts(css(".outcome"))
    == ["−30 credit. They remember the Porcelain Fan. They keep it, and send nothing back."]
  expect tab.is_visible("Shown to Kinsai") and tab.is_visible("Nose in the air")
}

test "a sure offense has no forecast or improvements, and each envoy says how it knows the present" {
  tab = open_game(moves: opening(2))
  click_each(tab, ["Jade Goblet", "Tulpen"])
  expect tab.texts(css(".advice"))
    == ["They have owned it. You would lose the treasure and 13 credit."]
  expect tab.count(css(".forecast, #if-engraved")) == 0
  expect tab.texts(css("dialog .row button")) == ["Give offense"]

  tab.click("Give offense")
  expect tab.texts(css("dialog q")) == ["That is our price, on the bottom, in my handwriting."]
  click_each(tab, ["Take your leave", "Porcelain Fan", "Kinsai", "Risk it"])
  expect tab.texts(css("dialog q"))
    == ["I wrote a poem about this once, at dinner. It was not kind."]
}

test "a double click on an embassy doesn't press the button that opens under the pointer" {
  set_time_limit(120s)
  tab = open_game()
  tab.resize(1366, 768)
  tab.click("Copper Vase")
  tab.click("Zaffara")
  button = tab.bounding_box("Present it")
  tab.click("Close")

  door = tab.bounding_box("Zaffara")
  tab.point_at("Zaffara", button.x + 20.0 - door.x, button.y + 16.0 - door.y)
  tab.double_click("Zaffara")
  expect tab.is_visible("Present it") and tab.count(css("#cupboard .piece")) == 3
}

test "a present that's given too late isn't promised an answer" {
  tab = open_game(moves: opening(23))
  click_each(tab, ["Jade Goblet", "Aurelle", "Risk it"])
  expect tab.texts(css(".outcome"))
    == ["+8 credit. They will answer the Jade Goblet after you sail."]
}

test "every screen names an answer's month if it will reach you, and otherwise says that it won't" {
  set_time_limit(120s)
  court = each(Court.tulpen, Court.serenza, Court.aurelle, Court.kinsai)  // One for each delay.
  waiting = List.filled(each(20..last_month), Move.end_month)
  var seed: u32 = 0
  while Diary(seed, waiting).replay().relation(court).exchange != :settled { seed += 1 }

  months_left = List.filled(last_month - waiting.size, Move.end_month)
  to_the_end = waiting + [:give(porcelain_vase, court)] + months_left
  reports = Diary(seed, to_the_end).replay().reports
  answer = reports.first_where(report => report.news is :answered(_, _, _))
  truth = answer.map(report => words.month_name(report.month)) else "sail"

  tab = open_game(moves: waiting, seed: seed)
  tab.click("Porcelain Vase")
  tab.click(words.country(court))
  expect tab.has_text(css(".forecast"), truth)
  tab.click("Present it")
  expect tab.has_text(css(".outcome"), truth)
  tab.click("Take your leave")
  expect tab.has_text(css("#at-{court.name} small"), truth)
  tab.click(words.country(court))
  expect tab.has_text(css("dialog .note"), truth)
}

test "an envoy is of just one place" {
  tab = open_game()
  for court in Court.all {
    tab.click(words.country(court))
    title = tab.texts(css("dialog h2"))[0]
    expect title.cut_text(" of ").1 == words.country(court)
    tab.click("Close")
  }
}
