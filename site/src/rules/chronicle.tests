// Whole games, in which what the histories gain at each move is set beside what the player did and
// heard. Neither may have anything that the other lacks.
import ./calendar { Celebration }
import ./courts { Court, Holder }
import ./game { Game }
import ./moves { Diary, Move, play }
import ./news { News }
import ./players { Style, erratic_game, whole_game }
import ./treasure { TreasureId, form_of, material_of }

data Handover { id: TreasureId, from: Holder?, to: Holder, month: Int }
data Sighting { id: TreasureId, at: Int, guest: Court }

test "histories record just what happened, and when, in erratic games" (seed: u32) {
  set_time_limit(120s)
  audit(erratic_game(seed))
}

test "a parcel and a guest's present of the same form, between the same courts, are both recorded" {
  audit(erratic_game(255))
}

test "histories record just what happened, and when, in well played games" {
  audit(whole_game(u32(each(1..5)), each(Style.lavish, Style.festive)))
}

// It never earns a treaty, so signing is left to the well played games.
test "the erratic player tries the other moves, and sells engraved treasures" {
  moves = List.filled_by(10, seed => erratic_game(u32(seed))).flat_map(diary => diary.moves)
  expect moves.any(it => it is :give(_, _)) and moves.any(it => it is :dine(_, _))
  expect moves.any(it => it is :buy(_)) and moves.any(it => it is :repair(_))
  expect moves.any(it => it is :inquire(_)) and moves.any(it => it is :attend(_))
  expect any i in 1..moves.size { moves[i - 1] is :engrave(id, _) and moves[i] == :sell(id) }
}

fn audit(diary: Diary) {
  var game = Game(diary.seed), month = 1
  for move in diary.moves {
    before = copy game
    play(edit game, move)
    if move == :end_month { month += 1 }
    heard: List<News> = if move == :end_month { game.latest_news() } else { [] }

    (handovers, sightings) = new_entries(before, game)
    expect handovers.all(handover => handover.month == month)
    audit_handovers(handovers, move, heard, game)
    audit_sightings(without_onlookers(sightings, heard, game), move, heard, game)
    for news in heard { audit_letter(news, before, game) }
  }
}

fn new_entries(before: Game, after: Game) -> (List<Handover>, List<Sighting>) {
  var handovers = List<Handover>(), sightings = List<Sighting>()
  for item in after.treasures.items {
    for at, stay in item.history.stays {
      earlier = before.treasure(item.id).history.stays.get(at)
      if earlier is some(was) {
        expect (stay.holder, stay.giver, stay.since) == (was.holder, was.giver, was.since)
        expect stay.guests[..was.guests.size] == was.guests
      } else {
        handovers.push(Handover {
          id: item.id,
          from: stay.giver,
          to: stay.holder,
          month: stay.since,
        })
      }

      for guest in stay.guests[(earlier?.guests.size else 0)..] {
        sightings.push(Sighting { id: item.id, at, guest })
      }
    }
  }

  (handovers, sightings)
}

fn audit_handovers(take unexplained: List<Handover>, move: Move, heard: [News], game: Game) {
  match move {
    :give(id, court) => tick_off(edit unexplained, :you, :court(court), it => it == id)
    :attend(id) =>
      tick_off(edit unexplained, :you, :court(celebration_in(game).host), it => it == id)
    :sell(id) => tick_off(edit unexplained, :you, :dealer, it => it == id)
    :buy(id) => tick_off(edit unexplained, :dealer, :you, it => it == id)
    else => {}
  }

  // The letters go first, since a rumor's hint may also fit a treasure that a letter names.
  for news in heard.sorted_by(news => news.is_rumor()) {
    match news {
      :answered(court, _, id) | :overture(court, id, _) => {
        tick_off(edit unexplained, :court(court), :you, it => it == id)
      }
      :brought(guest, host, _, id, _) => {
        tick_off(edit unexplained, :court(guest), :court(host), it => it == id)
      }
      :parcel(from, to, form) => tick_off(edit unexplained, from, to, it => form_of(it) == form)
      else => {}
    }
  }

  expect unexplained == []
}

fn celebration_in(game: Game) -> Celebration {
  game.calendar.first_where(it => it.month == game.month) else panic("there's none this month")
}

fn tick_off(
  edit handovers: List<Handover>,
  from: Holder,
  to: Holder,
  fits: fn(TreasureId) -> Bool,
) {
  found = handovers.find_where(it => it.from == from and it.to == to and fits(it.id))
  handovers.remove(found else panic("no history has this handover"))
}

// A guest's present is the last thing to happen, and its giver shows it to the other guest.
fn without_onlookers(take sightings: List<Sighting>, heard: [News], game: Game) -> List<Sighting> {
  for news in heard {
    :brought(_, _, guest, id, _) = news else continue
    at = game.treasure(id).history.stays.size - 2
    sightings.remove(sightings.find(Sighting { id, at, guest }) else panic("nobody saw it"))
  }

  sightings
}

// A guest who has seen a centerpiece at that table before isn't entered again.
fn audit_sightings(sightings: [Sighting], move: Move, heard: [News], game: Game) {
  // A dinner has only one centerpiece.
  expect sightings.all(it => (it.id, it.at) == (sightings[0].id, sightings[0].at))

  if move is :dine(id, guests) {
    history = game.treasure(id).history
    expect guests.all(guest => history.latest().guests.has(guest))
    expect sightings.all(
      it => it.id == id and it.at == history.stays.size - 1 and guests.has(it.guest)
    )
  } else if move is :attend(id) {
    (stays, guests) = (game.treasure(id).history.stays, celebration_in(game).guests)
    expect guests.all(guest => stays[stays.size - 2].guests.has(guest))
    expect sightings.all(it => it.id == id and it.at == stays.size - 2 and guests.has(it.guest))
  } else if heard.first_where(it => it is :dinner(_, _, _))
      is some(:dinner(host, guests, material)) {
    expect sightings.all(it => guests.has(it.guest) and material_of(it.id) == material)
    stays = if sightings.first() is some(seen) {
      List.filled(1, game.treasure(seen.id).history.stays[seen.at])
    } else {
      game.treasures.items
        .filter(it => material_of(it.id) == material)
        .flat_map(it => it.history.stays)
    }

    expect stays.any(stay => stay.holder == :court(host) and guests.all(it => stay.guests.has(it)))
  } else {
    expect sightings.is_empty()
  }
}

fn audit_letter(news: News, before: Game, game: Game) {
  if news is :answered(_, yours, theirs) {
    expect game.treasure(theirs).worth() > before.treasure(yours).worth()
  }

  if news is :overture(court, theirs, due) {
    :you_owe(debt) = game.relation(court).exchange else panic("an unasked present needs an answer")
    expect (debt.treasure, debt.worth) == (theirs, game.treasure(theirs).worth())
    expect debt.due == due and due == game.month + 3
  }

  // You've never given it to this court, however long ago.
  if news is :answered(court, _, theirs) | :overture(court, theirs, _) {
    stays = game.treasure(theirs).history.stays
    expect not stays.any(stay => stay.holder == :court(court) and stay.giver == :you)
  }
}
