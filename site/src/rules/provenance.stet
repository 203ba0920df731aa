// A treasure's history: everyone who has held it, and everyone who has seen it.
import ./courts { Court, Holder }

// One holder's time with a treasure. `since` is a month of the posting, or 0 for any time before
// it, and `guests` are the courts that this holder showed it to. If it came from a guest at a
// celebration, `onlooker` is the other guest, and the whole city heard of all three.
pub data Stay {
  holder: Holder,
  giver: Holder?,
  since: Int,
  guests: List<Court> = [],
  onlooker: Court? = none,
}

// The holder is whoever has the last stay, and is written nowhere else. So a treasure can't be in
// two cupboards, or change hands without a record.
pub type Provenance { pub readonly stays: List<Stay> }
  claim @stays.size >= 1 and @stays[0].giver is none
  // The chain is unbroken: each holder had it from the one before.
  claim every i in 1..@stays.size { @stays[i].giver == some(@stays[i - 1].holder) }
  // Whoever watched it being given is one of those that the giver showed it to.
  claim every i, stay in @stays {
    if stay.onlooker is some(court) { i > 0 and @stays[i - 1].guests.has(court) }
  }

pub fn Provenance.new(first: Holder) -> Provenance {
  claim result.stays.size == 1 and result.holder() == first

  Provenance { stays: [Stay { holder: first, giver: none, since: 0 }] }
}

pub fn Provenance.latest(self) -> read Stay { @stays[@stays.size - 1] }

pub fn Provenance.holder(self) -> Holder { @latest().holder }

pub fn Provenance.was_held_by(self, holder: Holder) -> Bool {
  @stays.any(stay => stay.holder == holder)
}

pub fn Provenance.is_remembered_by(self, court: Court) -> Bool {
  claim result == any stay in @stays { stay.holder == :court(court) or stay.guests.has(court) }

  @was_held_by(:court(court)) or @stays.any(stay => stay.guests.has(court))
}

// Whether this history has all that an earlier one had, in the same order and with the same dates.
pub spec fn Provenance.continues(self, earlier: Provenance) -> Bool {
  @stays.size >= earlier.stays.size and every i, stay in earlier.stays {
    @stays[i].holder == stay.holder
      and @stays[i].giver == stay.giver
      and @stays[i].since == stay.since
      and @stays[i].onlooker == stay.onlooker
      and every guest in stay.guests { @stays[i].guests.has(guest) }
  }
}

// Whether this is the earlier history and one more stay, at which there have been no guests.
pub spec fn Provenance.adds_stay(self, earlier: Provenance, holder: Holder, month: Int) -> Bool {
  @stays == earlier.stays + [Stay { holder, giver: earlier.holder(), since: month }]
}

// Whether this is the earlier history, with just these guests added to its last stay.
pub spec fn Provenance.adds_guests(self, earlier: Provenance, guests: [Court]) -> Bool {
  @stays.size == earlier.stays.size and @continues(earlier) and every i, stay in earlier.stays {
    every court: Court {
      @stays[i].guests.has(court)
        == (stay.guests.has(court) or (i == @stays.size - 1 and guests.has(court)))
    }
  }
}

// Whether this is the earlier history, with just these guests added to its last stay, and then the
// next stay.
pub spec fn Provenance.adds_guests_and_stay(
  self,
  earlier: Provenance,
  guests: [Court],
  next: Stay,
) -> Bool {
  @stays.size == earlier.stays.size + 1
    and @latest() == next
    and @continues(earlier)
    and every i, stay in earlier.stays {
      every court: Court {
        @stays[i].guests.has(court)
          == (stay.guests.has(court) or (i == earlier.stays.size - 1 and guests.has(court)))
      }
    }
}

pub proof fn showing_then_passing(
  first: Provenance,
  second: Provenance,
  third: Provenance,
  guests: [Court],
  holder: Holder,
  month: Int,
) {
  require second.adds_guests(first, guests) and third.adds_stay(second, holder, month)
  claim third.adds_guests_and_stay(first, guests, Stay {
    holder,
    giver: first.holder(),
    since: month,
  })
}

pub fn Provenance.pass_to(edit self, receiver: Holder, month: Int) {
  claim @stays == old @stays + [Stay { holder: receiver, giver: old @holder(), since: month }]
  claim @continues(old self)

  @stays.push(Stay { holder: receiver, giver: @holder(), since: month })
}

pub fn Provenance.show_to(edit self, guest: Court) {
  claim @holder() == old @holder() and @adds_guests(old self, [guest])
  claim every court: Court {
    @is_remembered_by(court) == (court == guest or (old self).is_remembered_by(court))
  }

  edit stay = @stays[@stays.size - 1]
  if not stay.guests.has(guest) { stay.guests.push(guest) }
}

pub fn Provenance.pass_in_public(edit self, host: Court, onlooker: Court, month: Int) {
  spec next = Stay { holder: :court(host), giver: old @holder(), since: month, onlooker }
  claim @adds_guests_and_stay(old self, [onlooker], next)

  @show_to(onlooker)
  @stays.push(Stay { holder: :court(host), giver: @holder(), since: month, onlooker })
}
