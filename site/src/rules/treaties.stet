// Credit shows in an envoy's bow, and is spent on a treaty.
import ./courts { Court }
import ./game { Game, Refusal }

pub const deepest_bow = 80
pub const cold_bow = -12  // An envoy who is cold to you leans back.

// The bow's angle in degrees.
pub fn bow(court: Court, credit: Int) -> Int {
  claim (result == deepest_bow) == (credit >= court.pride.treaty_price)
  claim (result < 0) == (credit < 0)

  if credit < 0 { return cold_bow }
  min(credit, court.pride.treaty_price) * deepest_bow / court.pride.treaty_price
}

pub proof fn bows_deepen_with_credit(court: Court, less: Int, more: Int) {
  claim if less <= more { bow(court, less) <= bow(court, more) }
}

pub fn can_sign(game: Game, court: Court) -> Bool {
  relation = game.relation(court)
  not relation.has_treaty and relation.credit >= court.pride.treaty_price
}

pub fn sign(edit game: Game, court: Court) {
  spec before = (old game).relation(court)
  claim succeeds == (not before.has_treaty and before.credit >= court.pride.treaty_price)
  claim if succeeds { game.relation(court).has_treaty }
  claim if succeeds {
    game.relation(court).credit == before.credit - court.pride.treaty_price
  }

  if not can_sign(game, court) { fail Refusal.no_treaty_on_offer }
  seal(edit game, court)
}

// The price is paid in full, even if that leaves your credit below zero.
pub fn seal(edit game: Game, court: Court) {
  proved require not game.relation(court).has_treaty

  edit relation = game.relation(court)
  relation.credit -= court.pride.treaty_price
  relation.has_treaty = true
}

// Whether a court is as it was, or else has signed its treaty for exactly the price.
pub spec fn spends_only_on_treaty(earlier: Game, game: Game, court: Court) -> Bool {
  (was, now) = (earlier.relation(court), game.relation(court))
  now == was
    or (not was.has_treaty
      and now.has_treaty
      and was.credit >= court.pride.treaty_price
      and now.credit == was.credit - court.pride.treaty_price)
}

// A treaty pays nothing while your credit with its court is below zero.
pub fn income(game: Game) -> Int {
  Court.all
    .filter(court => game.relation(court).has_treaty and game.relation(court).credit >= 0)
    .sum(court => court.income)
}
