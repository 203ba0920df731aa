// The treaties that are signed for you as you sail.
import ./courts { Court }
import ./game { Game }
import ./news { Report }
import ./news_proofs { all_is_told }
import ./treaties

// Credit can arrive with the very last post, when you've no move left to spend it. And the treaties
// that were `ready` before it came are signed whatever it has cost you.
pub fn sign_treaties(edit game: Game, ready: [Court]) {
  claim succeeds and all_is_told(old game, game)
  claim identical(game, Game { ..old game, relations: game.relations, reports: game.reports })
  claim every court: Court { announces_its_treaty(old game, game, court) }
  claim every court: Court {
    (was, now) = ((old game).relation(court), game.relation(court))
    price = court.pride.treaty_price
    if not was.has_treaty and (ready.has(court) or was.credit >= price) {
      now.has_treaty and now.credit == was.credit - price and now.exchange == was.exchange
    } else {
      now == was
    }
  }

  for court in Court.all {
    if game.relation(court).has_treaty { continue }
    if ready.has(court) or treaties.can_sign(game, court) {
      treaties.seal(edit game, court)
      game.report(:signed_on_the_quay(court))
    }
  }
}

// Whether a court has signed, if you had the credit for it either before the last post or after.
pub spec fn leaves_no_treaty_behind(earlier: Game, game: Game, court: Court) -> Bool {
  (was, now) = (earlier.relation(court), game.relation(court))
  now.has_treaty or max(was.credit, now.credit) < court.pride.treaty_price
}

// Whether a treaty that's new is named in this month's post.
pub spec fn announces_its_treaty(earlier: Game, game: Game, court: Court) -> Bool {
  if game.relation(court).has_treaty and not earlier.relation(court).has_treaty {
    game.reports.has(Report { month: game.month, news: :signed_on_the_quay(court) })
  }
}
