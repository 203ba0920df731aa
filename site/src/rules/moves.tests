import ./answers
import ./players { Style, whole_game }
import ./scenes { jade_clock, scene }

test "in whole games, no history is ever rewritten, and only a regift offends" {
  diary = whole_game(u32(each(1..6)), each(Style.reckless, Style.lavish))
  var game = Game(diary.seed)

  // Everyone who has ever had a look at each treasure, so that a history that forgot one would
  // show.
  var witnesses = Set<(Int, Court)>()
  for move in diary.moves {
    for item in game.treasures.items {
      for stay in item.history.stays {
        if stay.holder is :court(holder) { _ = witnesses.add((item.id, holder)) }
        for guest in stay.guests { _ = witnesses.add((item.id, guest)) }
      }
    }

    before = copy game
    play(edit game, move)
    is_regift = move is :give(id, court) and witnesses.has((id, court))
    expect (game.offenses > before.offenses) == is_regift

    for item in before.treasures.items {
      holders = item.history.stays.map(stay => stay.holder)
      later_holders = game.treasure(item.id).history.stays.map(stay => stay.holder)
      expect later_holders[..holders.size] == holders
      if move == :end_month and item.holder() == :you { expect game.treasure(item.id) == item }
    }
  }
}

test "a diary reads back, and nothing can be done once its game is over" {
  diary = whole_game(7, :lavish)
  expect json.try_decode<Diary>(json.encode(diary)) == diary
  var game = diary.replay()
  expect play(edit game, :end_month) fails Refusal.posting_is_over
}

// If a change moves these figures, it would rewrite people's games in progress. So change them only
// along with the edition.
test "games come out as they always have in this edition" {
  expect edition == 5
  expect List.filled_by(12, seed => whole_game(u32(seed), :lavish).replay().fortune())
    == [252, 713, 727, 1182, 843, 305, 675, 886, 683, 1418, 233, 913]
  expect List.filled_by(12, seed => whole_game(u32(seed), :festive).replay().fortune())
    == [670, 715, 626, 1152, 783, 366, 1089, 243, 627, 1160, 121, 646]
  expect List.filled_by(12, seed => players.erratic_game(u32(seed)).replay().fortune())
    == [0, 17, 57, 235, 50, 73, 1, 177, 105, 69, 25, 38]
}

test "a refused move changes nothing" (seed: u32, moves: List<Move>) {
  var game = Game(seed)
  for move in moves {
    before = copy game
    play(edit game, move) catch _ { expect game == before }
  }
}

test "a court that has something finer when you give always sends something finer" {
  diary = whole_game(u32(each(1..9)), :lavish)
  var game = Game(diary.seed), promised = Map<Court, Int>(), kept = 0
  for move in diary.moves {
    if move is :give(id, court) and game.relation(court).exchange == :settled {
      worth = game.treasure(id).worth()
      if answers.presents_for_you(game, court).any(item => item.worth() > worth) {
        promised[court] = worth
      }
    }

    play(edit game, move)
    if move != :end_month { continue }
    for news in game.latest_news() {
      if news is :outdone(court, _, _) { expect not promised.has(court) }
      if news is :answered(court, _, theirs) and promised.swap_remove(court) is some(worth) {
        expect game.treasure(theirs).worth() > worth
        kept += 1
      }
    }
  }

  expect kept >= 3
}

test "heeding history is what wins" {
  set_time_limit(120s)
  wins = [Style.reckless, :careful, :lavish].map(style => {
    List
      .filled_by(100, seed => whole_game(u32(seed), style).replay().treaty_count())
      .count(signed => signed >= 5)
  })

  [reckless, careful, lavish] = wins else panic("three styles were played")
  expect reckless == 0 and 10 <= careful <= lavish <= 90
}

test "planning for celebrations wins more often than staying away" {
  set_time_limit(120s)
  wins = [Style.lavish, :festive].map(style => {
    List
      .filled_by(200, seed => whole_game(u32(seed), style).replay().treaty_count())
      .count(signed => signed >= 5)
  })

  expect wins[0] < wins[1]
}

test "giving ends far richer than selling everything" {
  set_time_limit(120s)
  seeds = List.filled_by(100, at => u32(100 + at))
  by_selling = seeds.sum(seed => players.selling_game(seed).replay().fortune())
  by_giving = seeds.sum(seed => whole_game(seed, :lavish).replay().fortune())
  expect by_giving > 2 * by_selling
}

test "a cracked treasure can be bought, mended, engraved and sold back, at a loss" {
  var game = scene([(jade_clock, :dealer, 100)])
  game.treasures.set_condition(jade_clock, :cracked)
  game.purse = 100
  expect selling_back_never_pays(edit game, jade_clock, true, :kinsai)
  expect game.purse == 100 - 50 - 17 - 15 + 60
}
