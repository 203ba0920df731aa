// What the courts do among themselves, which keeps the treasures moving.
import random { Rng }
import ./courts { Court, Holder }
import ./dealer { has_same_window }
import ./game { Game }
import ./news_proofs { all_is_told }
import ./treasure { Treasure, TreasureId, form_of, material_of }

const presents_a_month = 3

// Nothing here is taken from you, or from a court that owes you an answer.
pub spec fn is_free_to_give(game: Game, holder: Holder) -> Bool {
  match holder {
    :you => false
    :dealer => true
    :court(court) => game.relation(court).exchange is not :they_owe(_)
  }
}

// Whether the others have kept to their own affairs, and taken, sent and revealed nothing of yours.
pub spec fn leaves_you_alone(earlier: Game, game: Game) -> Bool {
  game.relations == earlier.relations
    and game.purse == earlier.purse
    and game.offenses == earlier.offenses
    and every id: TreasureId {
      if is_free_to_give(earlier, earlier.treasure(id).holder()) {
        not game.is_yours(id) and game.treasure(id).traced == earlier.treasure(id).traced
      } else {
        game.treasure(id).history.stays.size == earlier.treasure(id).history.stays.size
          and game.treasure(id).holder() == earlier.treasure(id).holder()
          and game.treasure(id)
            == Treasure { ..earlier.treasure(id), history: game.treasure(id).history }
          and (not earlier.is_yours(id) or game.treasure(id) == earlier.treasure(id))
      }
    }
}

proof fn leaving_alone_adds_up(first: Game, second: Game, third: Game) {
  about leaves_you_alone(first, second), leaves_you_alone(second, third)
  claim if leaves_you_alone(first, second) and leaves_you_alone(second, third) {
    leaves_you_alone(first, third)
  }
}

pub fn stir(edit game: Game, edit rng: Rng) {
  claim all_is_told(old game, game) and leaves_you_alone(old game, game)
  claim has_same_window(old game, game)

  for _ in 0..presents_a_month { pass_a_present(edit game, edit rng) }

  hold_a_dinner(edit game, edit rng)
}

// A court that owes you an answer parts with nothing until it has chosen one. None parts with its
// last few treasures.
pub fn spare_treasures(game: Game) -> List<Treasure> {
  claim every item in result {
    item == game.treasure(item.id) and is_free_to_give(game, item.holder())
  }

  claim every item in result { item.holder() != :dealer }

  Court.all.flat_map(court => {
    held = game.treasures.held_by(:court(court))
    if game.relation(court).exchange is :they_owe(_) or held.size <= 4 { [] } else { held }
  })
}

fn pass_a_present(edit game: Game, edit rng: Rng) {
  claim all_is_told(old game, game) and leaves_you_alone(old game, game)
  claim has_same_window(old game, game)

  spare = spare_treasures(game)

  // The courts are regifters too, and your presents tend to be the first to go.
  from_you = spare.filter(item => item.history.latest().giver == :you)
  choices = if not from_you.is_empty() and rng.chance(0.6) { from_you } else { spare }
  present = rng.choice(choices) else return
  send_to_a_stranger(edit game, present.id, present.holder(), edit rng)
}

fn hold_a_dinner(edit game: Game, edit rng: Rng) {
  claim all_is_told(old game, game) and leaves_you_alone(old game, game)
  claim has_same_window(old game, game)

  [host, first, second] = rng.sample(Court.all, 3) else return
  centerpiece = rng.choice(game.treasures.held_by(:court(host))) else return
  game.treasures.show(centerpiece.id, first)
  game.treasures.show(centerpiece.id, second)
  game.report(:dinner(host, [first, second], material_of(centerpiece.id)))
  proof news_proofs.dinner_is_told(old game, game, centerpiece.id, host, [first, second])
}

pub fn strangers_to(item: Treasure) -> List<Court> {
  claim every court in result { not item.history.is_remembered_by(court) }
  claim result.is_empty() == every court: Court { item.history.is_remembered_by(court) }

  Court.all.filter(court => not item.history.is_remembered_by(court))
}

// The courts know their own business, and never make the mistake that you might.
pub fn send_to_a_stranger(edit game: Game, id: TreasureId, from: Holder, edit rng: Rng) {
  proved require game.treasure(id).holder() == from and is_free_to_give(game, from)
  claim all_is_told(old game, game) and leaves_you_alone(old game, game)
  claim game.treasures.differs_only_in(old game.treasures, id)

  spec past = (old game).treasure(id).history
  claim if any court: Court { not past.is_remembered_by(court) } {
    game.treasure(id).holder() is :court(stranger)
      and not past.is_remembered_by(stranger)
      and game.treasure(id).history.adds_stay(past, :court(stranger), game.month)
  }

  receiver = rng.choice(strangers_to(game.treasure(id))) else return
  send(edit game, id, from, :court(receiver))
  if game.treasure(id).condition == :perfect and rng.chance(0.3) {
    game.treasures.set_condition(id, :chipped)
  }
}

pub fn send(edit game: Game, id: TreasureId, from: Holder, to: Holder) {
  proved require game.treasure(id).holder() == from and is_free_to_give(game, from)
  proved require to != :you
  claim all_is_told(old game, game) and leaves_you_alone(old game, game)

  game.treasures.hand_over(id, from, to, game.month)
  game.report(:parcel(from, to, form_of(id)))
}
