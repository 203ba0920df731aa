// Automatic players, which take the tests through whole games.
import random { Rng }
import ./calendar { Celebration }
import ./celebrations
import ./courts { Court }
import ./game { Game }
import ./gifts
import ./moves { Diary, Move, play }
import ./secretary
import ./treasure { Treasure }

// A reckless player ignores history, a careful one heeds it, and a lavish one also spends. All
// three stay away from celebrations. A festive player is a lavish one who plans for them.
pub type Style = reckless | careful | lavish | festive

data Run { game: Game, diary: Diary }

fn Run.attempt(edit self, move: Move) {
  play(edit @game, move) catch _ { return }
  @diary.moves.push(move)
}

pub fn whole_game(seed: u32, style: Style) -> Diary {
  var run = Run { game: Game(seed), diary: Diary(seed, []) }
  while not run.game.is_over() {
    if style == :festive { run.celebrate() }
    if style is :lavish | :festive { run.shop_and_dine() }
    run.give_presents(style)
    for court in Court.all { run.attempt(:sign(court)) }
    run.attempt(:end_month)
  }

  run.diary
}

fn Run.give_presents(edit self, style: Style) {
  for item in @game.cupboard().sorted_by(item => item.worth()) {
    @attempt(:inquire(item.id))
    if style == :festive and is_being_saved(@game, item) { continue }
    willing = Court.all.filter(court => {
      if style == :festive and would_shut_the_door(@game, court) { return false }
      is_safe = secretary.advice(@game.treasure(item.id), court) == :safe
      credit = gifts.hoped_reception(@game, item.id, court).credit catch _ { 0 }
      credit > 0 and (is_safe or style == :reckless)
    })

    best = willing.max_by(court => {
      relation = @game.relation(court)
      (relation.exchange is :you_owe(_), not relation.has_treaty, item.esteem(court))
    })

    court = best else continue
    if style is :lavish | :festive {
      @attempt(:repair(item.id))
      @attempt(:engrave(item.id, court))
    }

    @attempt(:give(item.id, court))
  }
}

fn would_shut_the_door(game: Game, court: Court) -> Bool {
  game.relation(court).exchange == :settled and celebrations.at_stake(game, court) is not none
}

// Of your treasures that are surely new to all three courts, the one that the host likes best.
fn best_for(game: Game, celebration: Celebration) -> Treasure? {
  game.cupboard()
    .filter(item => celebration.courts().all(court => secretary.advice(item, court) == :safe))
    .max_by(item => item.esteem(celebration.host))
}

fn is_being_saved(game: Game, item: Treasure) -> Bool {
  celebration = game.invitation() else return false
  celebration.month > game.month and best_for(game, celebration)?.id == item.id
}

fn Run.celebrate(edit self) {
  celebration = @game.celebration() else return
  for item in @game.cupboard().sorted_by(item => -item.esteem(celebration.host)) {
    may_offend =
      celebration.courts().any(court => secretary.advice(item, court).is_sure_to_offend())
    if not may_offend { @attempt(:inquire(item.id)) }
  }

  present = best_for(@game, celebration) else return
  @attempt(:repair(present.id))
  @attempt(:engrave(present.id, celebration.host))
  @attempt(:attend(present.id))
}

fn Run.shop_and_dine(edit self) {
  if 5 <= @game.month <= 7 and @game.purse == 0 and @game.cupboard().size >= 1 {
    @attempt(:sell(@game.cupboard()[0].id))
  }

  if @game.month < 10 and @game.treasures.held_by(:dealer).min_by(it => it.worth()) is some(cheap) {
    @attempt(:buy(cheap.id))
  }

  finest = @game.cupboard().max_by(item => item.worth()) else return
  if finest.worth() > 150 and finest.history.latest().giver is some(:court(giver)) {
    @attempt(:dine(finest.id, [giver]))
  }
}

// A whole game in which everything is sold as soon as it comes.
pub fn selling_game(seed: u32) -> Diary {
  var run = Run { game: Game(seed), diary: Diary(seed, []) }
  while not run.game.is_over() {
    for item in run.game.cupboard() { run.attempt(:sell(item.id)) }
    run.attempt(:end_month)
  }

  run.diary
}

// A whole game of moves made at random, including those that no sensible player would make.
pub fn erratic_game(seed: u32) -> Diary {
  var run = Run { game: Game(seed), diary: Diary(seed, []) }, rng = random.new(seed)
  while not run.game.is_over() {
    for _ in 0..rng.below(10) {
      if whim(run.game, edit rng) is some(move) { run.attempt(move) }
    }

    run.attempt(:end_month)
  }

  run.diary
}

fn whim(game: Game, edit rng: Rng) -> Move? {
  if rng.chance(0.2) {
    return Move.buy((try rng.choice(game.treasures.held_by(:dealer))).id)
  }

  id = (try rng.choice(game.cupboard())).id
  if game.celebration() is not none and rng.chance(0.4) { return Move.attend(id) }
  courts = rng.sample(Court.all, rng.between(1, 3))
  match rng.below(7) {
    0 => Move.sell(id)
    1 => Move.repair(id)
    2 => Move.engrave(id, courts[0])
    3 => Move.inquire(id)
    4 => Move.dine(id, courts)
    else => Move.give(id, courts[0])
  }
}
