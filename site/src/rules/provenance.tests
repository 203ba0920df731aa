test "a treasure is remembered by those who held it or saw it, and by nobody else" {
  var history = Provenance(:court(:kinsai))
  history.show_to(:tulpen)
  history.pass_to(:dealer, 2)
  history.pass_to(:you, 3)
  history.show_to(:aurelle)

  expect history.holder() == :you
  expect history.stays.map(stay => stay.holder) == [:court(:kinsai), :dealer, :you]
  expect Court.all.filter(court => history.is_remembered_by(court)) == [:aurelle, :kinsai, :tulpen]
}

test "a guest who comes twice is listed once" {
  var history = Provenance(:you)
  history.show_to(:tulpen)
  history.show_to(:tulpen)
  expect history.latest().guests == [:tulpen]
}
