// A dinner earns credit without giving anything away, but the guests remember the centerpiece.
import ./courts { Court }
import ./game { Game, Refusal }
import ./treasure { Treasure, TreasureId }

pub const max_guests = 3

pub fn price(guests: [Court]) -> Int { guests.sum(guest => guest.pride.plate_price) }

pub type Reaction = impressed | flattered | bored

// This depends only on what you've seen for yourself, so the page can show it beforehand.
pub fn reaction(centerpiece: Treasure, guest: Court) -> Reaction {
  your_stay = centerpiece.history.latest()
  if your_stay.guests.has(guest) { return :bored }
  if your_stay.giver == :court(guest) { :flattered } else { :impressed }
}

pub fn credit_from(centerpiece: Treasure, guest: Court) -> Int {
  admiration = 2 + centerpiece.esteem(guest) / 40
  match reaction(centerpiece, guest) {
    :impressed => admiration
    :flattered => 2 * admiration
    :bored => 1
  }
}

pub fn host(edit game: Game, centerpiece: TreasureId, guests: [Court]) {
  // Seeing a treasure again offends nobody.
  claim every court: Court {
    game.relation(court).credit >= (old game).relation(court).credit
      and game.relation(court).exchange == (old game).relation(court).exchange
      and game.relation(court).has_treaty == (old game).relation(court).has_treaty
  }

  claim if fails { identical(game, old game) } else { game.purse <= old game.purse }
  claim if (old game).debts_are_true() { game.debts_are_true() }

  // The centerpiece is seen by all who were invited and by nobody else, and nothing else is seen.
  claim if succeeds {
    (old game).is_yours(centerpiece)
      and game.treasure(centerpiece).history
        .adds_guests((old game).treasure(centerpiece).history, guests)
      and game.treasures.differs_only_in(old game.treasures, centerpiece)
  }

  claim if succeeds {
    game.treasure(centerpiece).traced == (old game).treasure(centerpiece).history.stays.size
  }

  if not game.is_yours(centerpiece) { fail Refusal.not_yours }
  if game.has_dined { fail Refusal.once_a_month }
  seated = Court.all.filter(court => guests.has(court))
  if not (1 <= seated.size <= max_guests) { fail Refusal.wrong_guest_count }
  game.pay(price(seated))
  game.has_dined = true

  spec before = game
  for at, guest in seated {
    invariant game.treasures.differs_only_in(before.treasures, centerpiece)
    invariant game.treasure(centerpiece).history
      .adds_guests(before.treasure(centerpiece).history, seated[..at])
    invariant every court: Court {
      game.relation(court).credit >= before.relation(court).credit
        and game.relation(court).exchange == before.relation(court).exchange
        and game.relation(court).has_treaty == before.relation(court).has_treaty
    }

    game.relation(guest).credit += credit_from(game.treasure(centerpiece), guest)
    game.treasures.show(centerpiece, guest)
  }

  game.treasures.trace(centerpiece)  // The guests gossip about it.
}
