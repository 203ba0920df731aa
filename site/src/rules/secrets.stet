// Proofs that nothing you're told about a treasure depends on the names in its history's gaps.
import ./calendar { Celebration }
import ./celebrations
import ./courts { Court }
import ./dinners
import ./game { Game, Refusal }
import ./gifts { Reception }
import ./hearsay
import ./news { Report }
import ./secretary { advice, has_gaps, known_stays }
import ./treasure { Treasure, TreasureId }

// What's secret is said afresh here, so that a slip in the secretary's code isn't shared.
spec fn has_secret_guests(item: Treasure, at: Int) -> Bool {
  0 <= at < item.history.stays.size and at >= item.traced and item.history.stays[at].holder != :you
}

spec fn is_secret_guest(item: Treasure, at: Int, guest: Court) -> Bool {
  stays = item.history.stays
  has_secret_guests(item, at) and (at == stays.size - 1 or stays[at + 1].onlooker != guest)
}

spec fn has_secret_holder(item: Treasure, at: Int) -> Bool {
  stays = item.history.stays
  has_secret_guests(item, at)
    and stays[at].holder is :court(_)
    and (at == 0 or stays[at - 1].holder != :you)
    and stays[at].onlooker is none
    and (at == stays.size - 1 or (stays[at + 1].holder != :you and stays[at + 1].onlooker is none))
}

spec fn differ_only_in_secrets(a: Treasure, b: Treasure) -> Bool {
  a == Treasure { ..b, history: a.history }
    and a.history.stays.size == b.history.stays.size
    and every at, stay in a.history.stays {
      other = b.history.stays[at]
      stay.since == other.since
        and stay.guests.size == other.guests.size
        and stay.onlooker == other.onlooker
        and (every seat, guest in stay.guests {
          guest == other.guests[seat]
            or (is_secret_guest(a, at, guest) and is_secret_guest(a, at, other.guests[seat]))
        })
        and (stay.holder == other.holder
          or (has_secret_holder(a, at) and other.holder is :court(_)))
    }
}

pub proof fn the_secretary_keeps_secrets(a: Treasure, b: Treasure, court: Court) {
  require differ_only_in_secrets(a, b)

  claim known_stays(a) == known_stays(b)
  claim has_gaps(a) == has_gaps(b)
  claim advice(a, court) == advice(b, court)
}

// A report holds nothing but its month and its words, so the same gossip is the same reports.
pub proof fn quoting_keeps_secrets(reports: [Report], a: Treasure, b: Treasure, at: Int) {
  require differ_only_in_secrets(a, b) and 0 <= at < a.history.stays.size

  claim hearsay.lines(reports, a, at) == hearsay.lines(reports, b, at)

  the_secretary_keeps_secrets(a, b, :aurelle)  // Any court will do.
}

pub proof fn quoting_goes_by_what_is_shown(reports: [Report], a: Treasure, b: Treasure, at: Int) {
  require a.id == b.id and known_stays(a) == known_stays(b) and 0 <= at < a.history.stays.size

  claim hearsay.lines(reports, a, at) == hearsay.lines(reports, b, at)
}

pub proof fn dinners_keep_secrets(a: Treasure, b: Treasure, guest: Court) {
  require differ_only_in_secrets(a, b) and a.holder() == :you

  claim dinners.reaction(a, guest) == dinners.reaction(b, guest)
  claim dinners.credit_from(a, guest) == dinners.credit_from(b, guest)
}

// A refusal could give a secret away too.
type Reply = accepted(Reception) | refused(Refusal)

fn hoped_reply(game: Game, id: TreasureId, court: Court) -> Reply {
  :accepted(gifts.hoped_reception(game, id, court) catch refusal { return :refused(refusal) })
}

pub proof fn forecasts_keep_secrets(a: Game, b: Game, id: TreasureId, court: Court) {
  require a.relations == b.relations and differ_only_in_secrets(a.treasure(id), b.treasure(id))

  claim hoped_reply(a, id, court) == hoped_reply(b, id, court)
  claim gifts.offense_cost(a, court) == gifts.offense_cost(b, court)
  claim gifts.prospect(a, id, court) == gifts.prospect(b, id, court)

  the_secretary_keeps_secrets(a.treasure(id), b.treasure(id), court)
}

pub proof fn public_forecasts_keep_secrets(
  a: Game,
  b: Game,
  celebration: Celebration,
  id: TreasureId,
) {
  require a.relations == b.relations and a.month == b.month and a.reports == b.reports
  require differ_only_in_secrets(a.treasure(id), b.treasure(id))

  claim celebrations.forecast(a, celebration, id) == celebrations.forecast(b, celebration, id)

  the_secretary_keeps_secrets(a.treasure(id), b.treasure(id), celebration.host)
  the_secretary_keeps_secrets(a.treasure(id), b.treasure(id), celebration.guests[0])
  the_secretary_keeps_secrets(a.treasure(id), b.treasure(id), celebration.guests[1])
}
