// When the celebrations are held, and who is there.
import random { Rng }
import ./courts { Court }

pub const months_of_notice = 3

pub type Occasion = christening | wedding | jubilee

// `standard` is how fine a present should be, in the host's eyes.
pub data Celebration {
  key month: Int,
  occasion: Occasion,
  standard: Size,
  host: Court,
  guests: [Court; 2],
} where host != guests[0] and host != guests[1] and guests[0] != guests[1]

// Each celebration's month, occasion and standard.
const fixtures: List<(Int, Occasion, Size)> = [
  (5, :christening, 50),
  (9, :wedding, 80),
  (13, :jubilee, 130),
  (17, :christening, 210),
  (21, :wedding, 320),
]

pub fn draw(edit rng: Rng) -> List<Celebration> {
  var calendar = List<Celebration>()
  for at, host in rng.sample(Court.all, fixtures.size) {
    (month, occasion, standard) = fixtures[at]
    others = rng.sample(Court.all.filter(court => court != host), 2)
    calendar.push(Celebration { month, occasion, standard, host, guests: [others[0], others[1]] })
  }

  calendar
}

pub fn Celebration.invitation_month(self) -> Int { @month - months_of_notice }

pub fn Celebration.courts(self) -> [Court; 3] { [@host, @guests[0], @guests[1]] }
