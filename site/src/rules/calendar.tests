import ./game { Game }
import ./moves { Diary, Move }
import ./players

test "five different courts are hosts, on fixed dates and to fixed standards" (seed: u32) {
  calendar = Game(seed).calendar
  expect calendar.map(it => (it.month, it.standard))
    == [(5, 50), (9, 80), (13, 130), (17, 210), (21, 320)]
  expect Set.of(calendar.map(it => it.host)).size == 5
  expect calendar.all(it => Set.of([it.host, it.guests[0], it.guests[1]]).size == 3)
}

test "any court may host, with any other as a guest" {
  drawn = List.filled_by(100, seed => Game(seed)).flat_map(game => game.calendar)
  seat = each(0, 1)
  expect Set.of(drawn.map(it => (it.host, it.guests[seat]))).size == 8 * 7
}

test "the same invitations come three months ahead, however a seed is played" {
  seed = u32(each(0..6))
  idle = Diary(seed, List.filled(24, Move.end_month))
  game = each(idle, players.erratic_game(seed), players.whole_game(seed, :careful)).replay()

  invitations = game.reports.filter(report => report.news is :invited(_))
  expect invitations.map(report => report.month) == [2, 6, 10, 14, 18]
  for at, celebration in Game(seed).calendar {
    expect invitations[at].news == :invited(celebration)
  }

  expect game.calendar == Game(seed).calendar
}

test "an invitation stands until its celebration's month is over" {
  standing = List.filled_by(24, at => Game { ..Game(1), month: at + 1 }.invitation()?.month else 0)
  expect standing
    == [0, 5, 5, 5, 5, 9, 9, 9, 9, 13, 13, 13, 13, 17, 17, 17, 17, 21, 21, 21, 21, 0, 0, 0]
}
