import test_tabs { css, open_tab }
import ../rules/moves { Diary, Move }
import ../visits { moves_until, open_game, opening }

with test_tabs

test "a plate shows a court's tastes beside what you have to beat" {
  tab = open_game(moves: opening(2))
  expect tab.texts(css("#at-dunmarrow small")) == ["Beat 32 by August", "♥ copper, teapots"]
}

// The player earns a treaty and leaves it unsigned. Then that court sends a present.
test "every court that you owe shows the debt and its tastes, whatever else is on its plate" {
  set_time_limit(120s)
  var played = moves_until(move => move is :sign(_), seed: 30), plates = List<List<Text>>()
  for _ in 0..4 {
    played.push(Move.end_month)
    game = Diary(30, played).replay()
    tab = open_game(moves: played, seed: 30)
    for court in Court.all {
      :you_owe(debt) = game.relation(court).exchange else continue
      plate = tab.texts(css("#at-{court.name} small"))
      expect plate.has("Beat {debt.worth} by {words.month_name(debt.due)}")
      expect plate.has("♥ {court.material.name}, {court.form.plural}")
      plates.push(plate)
    }
  }

  expect plates.any(plate => plate.has("Ready to sign!"))
}

test "picking a treasure shows what each court would make of it" {
  tab = open_tab("/")
  tab.click("Copper Vase")
  expect tab.texts(css(".verdict .value")).map(tag => tag.replace("values it at ", ""))
    == ["12", "20", "♥ 30", "20", "20", "20", "♥ 30", "20"]
  expect tab.count(css(".verdict.is-safe")) == 8
  tab.click("Copper Vase")
  expect tab.count(css(".verdict")) == 0
}

test "a tag gives the treasure's value apart from the warning" {
  tab = open_game(moves: opening(2))
  tab.click("Jade Goblet")
  expect tab.texts(css("#verdict-aurelle > *")) == ["may know it", "values it at 41"]
  expect tab.texts(css("#verdict-borovia > *")) == ["may know it", "♥ values it at 61"]
  expect tab.texts(css("#verdict-tulpen > *")) == ["owned it"]
}

test "nothing on a plot overlaps or is cut off, on a phone or a desktop" {
  set_time_limit(180s)
  tab = open_game(moves: opening(2))
  tab.click("Jade Goblet")
  for width in [390, 660, 1366] {
    tab.resize(width, 800)
    for court in Court.all {
      plot = tab.bounding_box(css("#at-{court.name}"))
      parts = tab.bounding_boxes(css("#at-{court.name} :is(.plot > svg, .verdict > *, .plate > *)"))
      expect parts.size >= 4 and parts.all(part => visits.lies_within(part, plot))
      for i, part in parts { expect not parts[..i].any(other => other.overlaps(part)) }
    }
  }
}
