// Giving a present to a court.
import ./courts { Court }
import ./game { Debt, Game, Refusal }
import ./secretary { Advice }
import ./treasure { TreasureId }

// A court is pleased by a present that opens an exchange, and satisfied by one that answers its
// own.
pub type Mood = pleased | satisfied | offended

pub data Reception { court: Court, mood: Mood, credit: Int }

pub fn credit_for(esteem: Int) -> Int { 4 + esteem / 10 }

// How a court will take a present if it doesn't remember it. This never reads the treasure's
// history, so neither its answer nor its refusal gives a secret away.
pub fn hoped_reception(game: Game, id: TreasureId, court: Court) -> Reception {
  if not game.is_yours(id) { fail Refusal.not_yours }
  esteem = game.treasure(id).esteem(court)
  match game.relation(court).exchange {
    :settled => Reception { court, mood: :pleased, credit: credit_for(esteem) }
    :they_owe(_) => fail Refusal.still_answering
    :you_owe(debt) if esteem <= debt.worth => fail Refusal.not_finer
    :you_owe(_) => Reception { court, mood: :satisfied, credit: 2 * credit_for(esteem) }
  }
}

// An offense costs half of your credit, and more for the court's pride.
pub fn offense_cost(game: Game, court: Court) -> Int {
  max(game.relation(court).credit, 0) / 2 + court.pride.slight
}

// What you can hope for from one court, and what it costs if that court is offended. There's
// nothing to hope for from a court that would refuse the present.
pub data Prospect { court: Court, advice: Advice, hoped: Reception?, cost: Int }

pub fn Prospect.new(game: Game, id: TreasureId, court: Court, hoped: Reception?) -> Prospect {
  advice = secretary.advice(game.treasure(id), court)
  Prospect { court, advice, hoped, cost: offense_cost(game, court) }
}

// Your prospect with the court that's to have the present, whether in private or in public.
pub fn prospect(game: Game, id: TreasureId, court: Court) -> Prospect {
  hoped = some(hoped_reception(game, id, court)) catch _ { none }
  Prospect(game, id, court, hoped)
}

// A present is taken as you hoped, unless that court remembers it.
pub fn unless_remembered(game: Game, id: TreasureId, hoped: Reception) -> Reception {
  court = hoped.court
  if not game.treasure(id).history.is_remembered_by(court) { return hoped }
  Reception { court, mood: :offended, credit: -offense_cost(game, court) }
}

// How a court really takes a present, which you may learn only by giving it.
pub fn real_reception(game: Game, id: TreasureId, court: Court) -> Reception {
  unless_remembered(game, id, hoped_reception(game, id, court))
}

// Whether the treasure is yours, and the court is even with you or would count it a finer answer.
pub spec fn is_acceptable(game: Game, id: TreasureId, court: Court) -> Bool {
  game.is_yours(id) and match game.relation(court).exchange {
    :settled => true
    :you_owe(debt) => game.treasure(id).esteem(court) > debt.worth
    :they_owe(_) => false
  }
}

// Whether a present has put a court in your debt, or else has outdone its own and made you even.
pub spec fn opens_or_answers(earlier: Game, game: Game, id: TreasureId, court: Court) -> Bool {
  exchange = game.relation(court).exchange
  match earlier.relation(court).exchange {
    :settled => exchange is :they_owe(debt) and debt.treasure == id
    :you_owe(debt) => exchange == :settled and earlier.treasure(id).esteem(court) > debt.worth
    :they_owe(_) => false
  }
}

pub fn give(edit game: Game, id: TreasureId, court: Court) -> Reception {
  spec past = (old game).treasure(id).history.stays
  spec credit_before = (old game).relation(court).credit
  spec has_owned_or_seen = any stay in past {
    stay.holder == :court(court) or stay.guests.has(court)
  }

  claim if succeeds { (result.mood == :offended) == has_owned_or_seen }
  claim if succeeds { game.relation(court).credit == credit_before + result.credit }

  // A present that's new to a court never costs you credit, there or anywhere else.
  claim if succeeds and not has_owned_or_seen { game.relation(court).credit > credit_before }
  claim every other: Court {
    other == court or game.relation(other) == (old game).relation(other)
  }

  claim succeeds == is_acceptable(old game, id, court)
  claim if succeeds {
    (old game).is_yours(id) and game.treasure(id).holder() == :court(court)
  }

  // The present is entered under this month, and no other treasure is touched.
  claim if succeeds {
    game.treasures.records_handover(old game.treasures, id, :you, :court(court), old game.month)
  }

  // What the court has to outdo is the present's real worth.
  spec given = (old game).treasure(id)
  claim if succeeds and result.mood == :pleased {
    game.relation(court).exchange is :they_owe(owed)
      and owed.treasure == id
      and owed.worth == given.worth()
      and owed.esteem == given.esteem(court)
      and owed.due == old game.month + court.delay
  }

  claim if succeeds {
    game.treasure(id).traced == (if has_owned_or_seen { past.size } else { given.traced })
  }

  claim if fails { identical(game, old game) }
  claim if (old game).debts_are_true() { game.debts_are_true() }

  reception = real_reception(game, id, court)
  if reception.mood == :offended { get_caught(edit game, id) }
  deliver(edit game, id, reception)
  reception
}

// An offended envoy tells you the treasure's whole story.
pub fn get_caught(edit game: Game, id: TreasureId) {
  game.offenses += 1
  game.treasures.trace(id)
}

// An offended court keeps the treasure, and neither owes nor forgives anything for it.
pub fn deliver(edit game: Game, id: TreasureId, reception: Reception) {
  proved require game.is_yours(id)

  (present, court) = (game.treasure(id), reception.court)
  debt = Debt {
    treasure: id,
    worth: present.worth(),
    esteem: present.esteem(court),
    due: game.month + court.delay,
  }

  match reception.mood {
    :pleased => game.relation(court).exchange = :they_owe(debt)
    :satisfied => game.relation(court).exchange = :settled
    :offended => {}
  }

  game.relation(court).credit += reception.credit
  game.treasures.hand_over(id, :you, :court(court), game.month)
}
