// What you know of a treasure's history, which may be less than the courts remember.
import ./courts { Court, Holder }
import ./game { Game, Refusal }
import ./treasure { Treasure, TreasureId }

// You know a stay in full if it was your own, or if it has been traced.
fn knows_stay(item: Treasure, at: Int) -> Bool {
  at < item.traced or item.history.stays[at].holder == :you
}

// The court that watched this stay end, if it ended with a guest's present at a celebration.
fn next_onlooker(item: Treasure, at: Int) -> Court? { item.history.stays.get(at + 1)?.onlooker }

fn knows_guest(item: Treasure, at: Int, guest: Court) -> Bool {
  knows_stay(item, at) or next_onlooker(item, at) == guest
}

// You also know who handed a treasure to you, who you handed it to, and who gave and received it at
// a celebration.
fn knows_holder(item: Treasure, at: Int) -> Bool {
  stays = item.history.stays
  knows_stay(item, at)
    or stays[at].holder == :dealer
    or stays[at].giver == :you
    or (at + 1 < stays.size and stays[at + 1].holder == :you)
    or stays[at].onlooker is not none
    or next_onlooker(item, at) is not none
}

// A stay as you know it, with none for each name that you don't.
pub data KnownStay { holder: Holder?, since: Int, guests: List<Court?> }

pub fn known_stays(item: Treasure) -> List<KnownStay> {
  // Every stay is listed under its own date, and a name is either right or left out. None is left
  // out of a stay that has been traced.
  claim result.size == item.history.stays.size
  claim every at, stay in item.history.stays {
    shown = result[at]
    shown.since == stay.since
      and (shown.holder == stay.holder or (shown.holder is none and at >= item.traced))
      and shown.guests.size == stay.guests.size
      and every seat, guest in stay.guests {
        shown.guests[seat] == guest or (shown.guests[seat] is none and at >= item.traced)
      }
  }

  // A guest's present at a celebration always shows its giver, its host and its onlooker.
  claim every at, stay in item.history.stays {
    if stay.onlooker is some(onlooker) {
      result[at - 1].holder == stay.giver
        and result[at].holder == stay.holder
        and result[at - 1].guests.has(some(onlooker))
    }
  }

  List.filled_by(item.history.stays.size, at => {
    stay = item.history.stays[at]
    KnownStay {
      holder: if knows_holder(item, at) { some(stay.holder) } else { none },
      since: stay.since,
      guests: stay.guests.map(guest => if knows_guest(item, at, guest) {
        some(guest)
      } else {
        none
      }),
    }
  })
}

pub fn has_gaps(item: Treasure) -> Bool {
  claim result or every at, stay in item.history.stays {
    knows_holder(item, at) and every guest in stay.guests { knows_guest(item, at, guest) }
  }

  for at, stay in item.history.stays {
    if not knows_holder(item, at) { return true }
    if stay.guests.any(guest => not knows_guest(item, at, guest)) { return true }
  }

  false
}

// Once the posting is over, nothing is secret.
pub fn in_hindsight(item: Treasure) -> Treasure {
  Treasure { ..item, traced: item.history.stays.size }
}

pub type Advice = safe | unsure | owned_it | saw_it

pub fn Advice.is_sure_to_offend(self) -> Bool { self is :owned_it | :saw_it }

pub fn advice(item: Treasure, court: Court) -> Advice {
  // The secretary may not know, but is never wrong.
  claim if result == :safe { not item.history.is_remembered_by(court) }
  claim if result == :owned_it { item.history.was_held_by(:court(court)) }
  claim if result == :saw_it {
    any stay in item.history.stays { stay.guests.has(court) }
  }

  claim if item.traced == item.history.stays.size { result != :unsure }

  // It's just what you could work out from the history that you're shown.
  claim result == reading(known_stays(item), court)

  for at, stay in item.history.stays {
    if knows_holder(item, at) and stay.holder == :court(court) { return :owned_it }
  }

  for at, stay in item.history.stays {
    if knows_guest(item, at, court) and stay.guests.has(court) { return :saw_it }
  }

  if has_gaps(item) { return :unsure }
  prove every at, stay in item.history.stays {
    knows_holder(item, at) and stay.holder != :court(court)
  }

  :safe
}

spec fn reading(shown: [KnownStay], court: Court) -> Advice {
  if any stay in shown { stay.holder == some(Holder.court(court)) } { return :owned_it }
  if any stay in shown { stay.guests.has(some(court)) } { return :saw_it }
  if any stay in shown { stay.holder is none or stay.guests.has(none) } { :unsure } else { :safe }
}

pub fn inquire(edit game: Game, id: TreasureId) {
  claim if succeeds {
    every court: Court { advice(game.treasure(id), court) != :unsure }
  }

  if not game.is_yours(id) { fail Refusal.not_yours }
  if not has_gaps(game.treasure(id)) { fail Refusal.already_done }
  if game.has_inquired { fail Refusal.once_a_month }
  game.has_inquired = true
  game.treasures.trace(id)
}
