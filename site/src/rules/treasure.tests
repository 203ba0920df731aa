fn sample(material: Material, form: Form) -> Treasure {
  Treasure { id: id_of(material, form), full_worth: 200, history: Provenance(:you) }
}

expect sample(:jade, :clock).name() == "Jade Clock"

test "damage lowers a treasure's worth" {
  worths = Condition.all.map(condition => Treasure { ..sample(:jade, :fan), condition }.worth())
  expect worths == [200, 150, 100]
}

test "a court's tastes add up" {
  expect sample(:gold, :fan).esteem(:kinsai) == 200
  expect sample(:jade, :fan).esteem(:kinsai) == 300
  expect sample(:jade, :clock).esteem(:kinsai) == 400
  expect sample(:silver, :fan).esteem(:kinsai) == 120
  expect sample(:silver, :clock).esteem(:kinsai) == 220
}

test "arms please their own court and put off the others" {
  engraved = Treasure { ..sample(:gold, :saber), engraved_for: :kinsai }
  expect engraved.esteem(:kinsai) == 280
  expect engraved.esteem(:tulpen) == 160
}
