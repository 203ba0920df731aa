// Automatic players, which take the tests through whole games.
import ./courts { Court }
import ./game { Game }
import ./gifts
import ./moves { Diary, Move, play }
import ./secretary

// A reckless player ignores history, a careful one heeds it, and a lavish one also spends.
pub type Style = reckless | careful | lavish

data Run { game: Game, diary: Diary }

fn Run.attempt(edit self, move: Move) {
  play(edit @game, move) catch _ { return }
  @diary.moves.push(move)
}

pub fn whole_game(seed: u32, style: Style) -> Diary {
  var run = Run { game: Game(seed), diary: Diary { seed } }
  while not run.game.is_over() {
    if style == :lavish { run.shop_and_dine() }
    run.give_presents(style)
    for court in Court.all { run.attempt(:sign(court)) }
    run.attempt(:end_month)
  }

  run.diary
}

fn Run.give_presents(edit self, style: Style) {
  for item in @game.cupboard().sorted_by(item => item.worth()) {
    @attempt(:inquire(item.id))
    willing = Court.all.filter(court => {
      is_safe = secretary.advice(@game.treasure(item.id), court) == :safe
      credit = gifts.hoped_reception(@game, item.id, court).credit catch _ { 0 }
      credit > 0 and (is_safe or style == :reckless)
    })

    best = willing.max_by(court => {
      relation = @game.relation(court)
      (relation.exchange is :you_owe(_), not relation.has_treaty, item.esteem(court))
    })

    court = best else continue
    if style == :lavish {
      @attempt(:repair(item.id))
      @attempt(:engrave(item.id, court))
    }

    @attempt(:give(item.id, court))
  }
}

fn Run.shop_and_dine(edit self) {
  if 5 <= @game.month <= 7 and @game.purse == 0 and @game.cupboard().size >= 1 {
    @attempt(:sell(@game.cupboard()[0].id))
  }

  if @game.month < 10 and @game.treasures.held_by(:dealer).min_by(it => it.worth()) is some(cheap) {
    @attempt(:buy(cheap.id))
  }

  finest = @game.cupboard().max_by(item => item.worth()) else return
  if finest.worth() > 150 and finest.history.latest().giver is some(:court(giver)) {
    @attempt(:dine(finest.id, [giver]))
  }
}
