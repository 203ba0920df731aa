// A dinner earns credit without giving anything away, but the guests remember the centerpiece.
import ./courts { Court }
import ./game { Game, Refusal }
import ./treasure { Treasure, TreasureId }

pub const max_guests = 3

pub fn price(guests: [Court]) -> Int { guests.sum(guest => guest.pride.plate_price) }

pub type Reaction = impressed | flattered | bored

// This depends only on what you've seen for yourself, so the page can show it beforehand.
pub fn reaction(centerpiece: Treasure, guest: Court) -> Reaction {
  your_stay = centerpiece.history.latest()
  if your_stay.guests.has(guest) { return :bored }
  if your_stay.giver == :court(guest) { :flattered } else { :impressed }
}

pub fn credit_from(centerpiece: Treasure, guest: Court) -> Int {
  admiration = 2 + centerpiece.esteem(guest) / 40
  match reaction(centerpiece, guest) {
    :impressed => admiration
    :flattered => 2 * admiration
    :bored => 1
  }
}

pub fn host(edit game: Game, centerpiece: TreasureId, guests: [Court]) {
  // Seeing a treasure again offends nobody.
  claim every court: Court {
    game.relation(court).credit >= (old game).relation(court).credit
  }

  if not game.is_yours(centerpiece) { fail Refusal.not_yours }
  if game.has_dined { fail Refusal.once_a_month }
  seated = Court.all.filter(court => guests.has(court))
  if not (1 <= seated.size <= max_guests) { fail Refusal.wrong_guest_count }
  game.pay(price(seated))
  game.has_dined = true

  for guest in seated {
    game.relation(guest).credit += credit_from(game.treasure(centerpiece), guest)
    game.treasures.show(centerpiece, guest)
  }

  game.treasures.trace(centerpiece)  // The guests gossip about it.
}
