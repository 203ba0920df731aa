// The presents that a celebration's guests bring to its host.
import ./calendar { Celebration }
import ./courts { Court }
import ./dealer { has_same_window }
import ./game { Game }
import ./news_proofs { all_is_told }
import ./society { leaves_you_alone }
import ./treasure { Treasure, TreasureId }

// `esteem` is the present's value to the host.
pub data GuestPresent { guest: Court, id: TreasureId, esteem: Int }

// What the guests have brought this month, as the post tells it.
pub fn presents(game: Game) -> List<GuestPresent> {
  claim every report in game.reports {
    if report.month == game.month and report.news is :brought(guest, _, _, id, esteem) {
      result.has(GuestPresent { guest, id, esteem })
    }
  }

  claim every present in result {
    any report in game.reports {
      report.month == game.month
        and report.news is :brought(guest, _, _, id, esteem)
        and present == GuestPresent { guest, id, esteem }
    }
  }

  var brought = List<GuestPresent>()
  for report in game.reports {
    if report.month == game.month and report.news is :brought(guest, _, _, id, esteem) {
      brought.push(GuestPresent { guest, id, esteem })
    }
  }

  brought
}

pub fn arrive(edit game: Game) {
  claim all_is_told(old game, game) and leaves_you_alone(old game, game)
  claim has_same_window(old game, game)

  // All that moves is a guest's own, and new to both the other courts.
  claim every id: TreasureId {
    item = (old game).treasure(id)
    game.treasure(id) == item
      or ((old game).celebration() is some(it)
        and (is_suitable(item, it.guests[0], it.host, it.guests[1])
          or is_suitable(item, it.guests[1], it.host, it.guests[0])))
  }

  celebration = game.celebration() else return
  [first, second] = celebration.guests
  bring_a_present(edit game, celebration, first, second)
  bring_a_present(edit game, celebration, second, first)
}

fn bring_a_present(edit game: Game, celebration: Celebration, guest: Court, onlooker: Court) {
  claim all_is_told(old game, game) and leaves_you_alone(old game, game)
  claim has_same_window(old game, game)
  claim every id: TreasureId {
    item = (old game).treasure(id)
    game.treasure(id) == item
      or (is_suitable(item, guest, celebration.host, onlooker)
        and game.treasure(id).holder() == :court(celebration.host))
  }

  host = celebration.host
  id = choose(game, celebration, guest, onlooker)
    else return game.report(:empty_handed(guest, host))
  esteem = game.treasure(id).esteem(host)
  game.treasures.hand_over_in_public(id, guest, host, onlooker, game.month)
  game.report(:brought(guest, host, onlooker, id, esteem))
}

spec fn is_suitable(item: Treasure, guest: Court, host: Court, onlooker: Court) -> Bool {
  item.holder() == :court(guest)
    and not item.history.is_remembered_by(host)
    and not item.history.is_remembered_by(onlooker)
}

// A court that owes you an answer parts with nothing until it has chosen one.
fn choose(game: Game, celebration: Celebration, guest: Court, onlooker: Court) -> TreasureId? {
  spec host = celebration.host
  spec owes_you = game.relation(guest).exchange is :they_owe(_)
  claim if result is some(id) {
    not owes_you and is_suitable(game.treasure(id), guest, host, onlooker)
  }

  claim if result is none and not owes_you {
    every id: TreasureId { not is_suitable(game.treasure(id), guest, host, onlooker) }
  }

  if game.relation(guest).exchange is :they_owe(_) { return none }
  suitable = game.treasures.held_by(:court(guest)).filter(item => {
    not item.history.is_remembered_by(celebration.host)
      and not item.history.is_remembered_by(onlooker)
  })

  suitable.min_by(item => {
    esteem = item.esteem(celebration.host)
    ((esteem - celebration.standard).abs(), -esteem)
  })?.id
}
