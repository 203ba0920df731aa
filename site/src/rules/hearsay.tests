import ./courts { Court, Holder }
import ./game { Game }
import ./moves { Diary, Move, play }
import ./secretary { KnownStay }
import ./players { Style, erratic_game, whole_game }
import ./treasure { TreasureId, form_of, id_of, material_of }

// The lines under one entry in September 1784, if you've only ended months.
fn heard_by_september(seed: u32, id: TreasureId, at: Int) -> List<Text> {
  game = Diary(seed, List.filled(6, Move.end_month)).replay()
  lines(game.reports, game.treasure(id), at).map(wording)
}

test "the parcel comes first, and then the dinners, oldest first" {
  expect heard_by_september(113, id_of(:gold, :teapot), 3) == [
    "3: teapot left tulpen for borovia",
    "3: borovia showed gold to dunmarrow, tulpen",
    "6: borovia showed gold to zaffara, kinsai",
  ]
}

// Hochstolz has both. The clock was at its first two dinners, and the elephant at its third.
test "two treasures that a dinner's words would fit both quote it" {
  (form, at) = each((Form.clock, 2), (Form.elephant, 0))
  expect heard_by_september(55, id_of(:silver, form), at) == [
    "3: hochstolz showed silver to kinsai, borovia",
    "5: hochstolz showed silver to zaffara, serenza",
    "6: hochstolz showed silver to serenza, zaffara",
    "7: dunmarrow showed silver to serenza, aurelle",
  ]
}

test "a second dinner for the same two guests is quoted too" {
  expect heard_by_september(54, id_of(:lacquer, :saber), 0) == [
    "2: aurelle showed lacquer to dunmarrow, tulpen",
    "4: aurelle showed lacquer to dunmarrow, tulpen",
  ]
}

test "a gap's true rumors are among its lines, in erratic games" (seed: u32) {
  set_time_limit(120s)
  compare_with_a_watcher(erratic_game(seed))
}

test "a gap's true rumors are among its lines, in well played games" {
  set_time_limit(120s)
  compare_with_a_watcher(whole_game(u32(each(1..5)), Style.festive))
}

test "the lines are just those that a reader could find in the post, in erratic games" (seed: u32) {
  set_time_limit(120s)
  compare_with_a_reader(erratic_game(seed))
}

test "the lines are just those that a reader could find in the post, in well played games" {
  set_time_limit(120s)
  compare_with_a_reader(whole_game(u32(each(1..5)), Style.festive))
}

// A rumor's month and words.
fn wording(report: Report) -> Text {
  match report.news {
    :parcel(from, to, form) => parcel_wording(report.month, from, to, form)
    :dinner(host, guests, material) =>
      "{report.month}: {host.name} showed {material.name} to {guests.map(it => it.name).join(", ")}"
    else => panic("only gossip is quoted")
  }
}

fn parcel_wording(month: Int, from: Holder, to: Holder, form: Form) -> Text {
  names = [from, to].map(holder => if holder is :court(court) { court.name } else { "dealer" })
  "{month}: {form.name} left {names[0]} for {names[1]}"
}

fn compare_with_a_reader(diary: Diary) {
  var game = Game(diary.seed)
  for move in diary.moves {
    play(edit game, move)
    if move != :end_month { continue }
    post = game.reports.filter(report => report.news.is_rumor()).map(wording)
    for item in game.treasures.items {
      (shown, form, material) = (known_stays(item), form_of(item.id), material_of(item.id))
      parcels = post.filter(line => line.contains(": {form.name} left"))
      dinners = post.filter(line => line.contains("showed {material.name} to"))
      for at in 0..shown.size {
        expect lines(game.reports, item, at).map(wording)
          == read_parcels(parcels, shown, at) + read_dinners(dinners, shown, at, game.month)
      }
    }
  }
}

// The reader has only the post's text, and the history as it's shown.
fn read_parcels(parcels: [Text], shown: [KnownStay], at: Int) -> List<Text> {
  if at == 0 or shown[at - 1..=at].all(it => it.holder is not none) { return [] }
  parcels.filter(line => {
    [month, _, _, from, _, to] = line.words().list() else panic("a parcel has six words")
    month == "{shown[at].since}:" and goes_by(shown[at - 1], from) and goes_by(shown[at], to)
  })
}

fn read_dinners(dinners: [Text], shown: [KnownStay], at: Int, now: Int) -> List<Text> {
  entry = shown[at]
  var found = List<Text>()
  if not entry.guests.has(none) { return found }
  for month in entry.since..=(shown.get(at + 1)?.since else now) {
    for line in dinners.filter(line => line.starts_with("{month}:")) {
      plain = line.replace(",", "")
      [_, host, _, _, _, first, second] =
        plain.words().list() else panic("a dinner has seven words")
      var seats = entry.guests.map(guest => guest?.name else "?"), has_room = true
      for guest in [first, second] {
        if seats.find(guest) is some(seat) {
          seats.remove(seat)
        } else if seats.find("?") is some(seat) {
          seats.remove(seat)
        } else {
          has_room = false
        }
      }

      if has_room and goes_by(entry, host) { found.push(line) }
    }
  }

  found
}

fn goes_by(entry: KnownStay, name: Str) -> Bool {
  match entry.holder {
    none => name != "dealer"
    some(:court(court)) => name == court.name
    some(:dealer) => name == "dealer"
    some(:you) => false
  }
}

// Someone who watches every table writes down each stay's dinners, and the true rumors are worked
// out from those notes and the history.
fn compare_with_a_watcher(diary: Diary) {
  var game = Game(diary.seed), dinners = Map<(Int, Int), List<Text>>()
  for move in diary.moves {
    before = copy game
    play(edit game, move)
    if move != :end_month { continue }
    for report in game.reports[before.reports.size..] {
      :dinner(host, guests, material) = report.news else continue
      seen = stays_seen_by(game, host, guests, material)
      expect not seen.is_empty()
      for stay in seen { dinners.get_or_insert(stay, []).push(wording(report)) }
    }

    for item in game.treasures.items {
      for at in 0..item.history.stays.size {
        quoted = lines(game.reports, item, at).map(wording)
        for rumor in true_rumors(item, at, dinners.get((item.id, at)) else []) {
          expect quoted.has(rumor)
        }
      }
    }
  }
}

// A dinner leaves no mark if both guests had seen its centerpiece there already. So this has every
// stay of the host's that lasted into this month, and that both have seen.
fn stays_seen_by(game: Game, host: Court, guests: [Court], material: Material) -> List<(Int, Int)> {
  var seen = List<(Int, Int)>()
  for item in game.treasures.items.filter(it => material_of(it.id) == material) {
    for at, stay in item.history.stays {
      until = item.history.stays.get(at + 1)?.since else game.month
      if stay.holder == :court(host)
          and until == game.month
          and guests.all(it => stay.guests.has(it)) {
        seen.push((item.id, at))
      }
    }
  }

  seen
}

fn true_rumors(item: Treasure, at: Int, dinners: [Text]) -> List<Text> {
  (stay, shown) = (item.history.stays[at], known_stays(item))
  var expected = List<Text>()
  if stay.since > 0
      and stay.giver is some(giver)
      and shown[at - 1..=at].any(it => it.holder is none) {
    expected.push(parcel_wording(stay.since, giver, stay.holder, form_of(item.id)))
  }

  if shown[at].guests.any(guest => guest is none) { expected.extend(dinners) }
  expected
}
