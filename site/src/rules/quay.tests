import ./game { Debt, Overture, Relation, last_month }
import ./months { advance }
import ./scenes { scene }

test "credit that comes with the last post still buys its treaty" {
  var game = scene([])
  game.month = last_month
  game.relation(:tulpen).exchange =
    :they_owe(Debt { treasure: 0, worth: 600, esteem: 600, due: 25 })
  game.relation(:kinsai).exchange = :they_owe(Debt { treasure: 1, worth: 70, esteem: 70, due: 26 })
  expect game.fortune() == 600
  advance(edit game)
  expect game.is_over() and game.relation(:tulpen).has_treaty and game.fortune() == 0
}

test "the last post names a treaty that's signed on the quay, and not an earlier one" {
  var game = Game { ..scene([]), month: last_month }
  game.relation(:kinsai) = Relation { credit: 500, has_treaty: true }
  debt = Debt { treasure: 0, worth: 100, esteem: 100, due: 25 }
  game.relation(:tulpen) = Relation { credit: 50, exchange: :they_owe(debt) }
  advance(edit game)
  expect game.latest_news() == [:outdone(:tulpen, 0, 14), :income(30), :signed_on_the_quay(:tulpen)]
}

fn owing_zaffara(credit: Int, month: Int) -> Game {
  var game = Game { ..scene([]), month, purse: 7 }
  debt = Overture { treasure: 0, worth: 25, due: month }
  game.relation(:zaffara) = Relation { credit, exchange: :you_owe(debt) }
  game
}

test "a treaty that's ready as you sail is signed, though the last post's charge stands" {
  var game = owing_zaffara(91, last_month)
  advance(edit game)
  expect game.latest_news() == [:neglected(:zaffara, 0, 23), :signed_on_the_quay(:zaffara)]
  expect game.relation(:zaffara) == Relation { credit: -22, has_treaty: true } and game.purse == 7
}

test "no treaty is signed for you if it wasn't ready, or if you aren't sailing yet" {
  (credit, month, left) = each((89, last_month, 66), (91, last_month - 1, 68))
  var game = owing_zaffara(credit, month)
  advance(edit game)
  expect game.relation(:zaffara) == Relation { credit: left }
}

type Credit = Int where -40 <= it <= 160
type Business = even | unanswered | outdone

// A present worth 80 costs 10 more than a slight if you ignore it, and pays 12 if it isn't outdone.
test "the last post settles every court's account, and a new treaty pays nothing" (
  accounts: [(Credit, Business, Bool); 8],
) {
  var game = Game { ..scene([]), month: last_month }
  for at, (credit, business, has_treaty) in accounts {
    game.relations[at] = Relation {
      credit,
      has_treaty,
      exchange: match business {
        :even => :settled
        :unanswered => :you_owe(Overture { treasure: at, worth: 80, due: last_month })
        :outdone => :they_owe(Debt { treasure: at, worth: 80, esteem: 80, due: last_month + 1 })
      },
    }
  }

  advance(edit game)
  var income = 0
  for at, (credit, business, had_treaty) in accounts {
    court = Court.all[at]
    price = court.pride.treaty_price
    after_post = match business {
      :even => credit
      :unanswered => credit - court.pride.slight - 10
      :outdone => credit + 12
    }

    is_signed = not had_treaty and (credit >= price or after_post >= price)
    left = if is_signed { after_post - price } else { after_post }
    expect game.relation(court) == Relation { credit: left, has_treaty: had_treaty or is_signed }
    expect game.latest_news().count(it => it == :signed_on_the_quay(court)) == Int(is_signed)
    if had_treaty and after_post >= 0 { income += court.income }
  }

  expect game.purse == income
}
