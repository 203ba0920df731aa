// The state of a posting. The rules that change it are in the files beside this one.
import random
import ./calendar { Celebration }
import ./celebrations { Attendance }
import ./collection { Collection }
import ./courts { Court }
import ./deal
import ./news { News, Report }
import ./treasure { Treasure, TreasureId }

pub const last_month = 24
pub const treaties_wanted = 5

pub type Crowns = Int where it >= 0

// Your present that a court has still to answer, with its `worth` and `esteem` on the day it was
// given.
pub data Debt { treasure: TreasureId, worth: Crowns, esteem: Crowns, due: Int }

// A court's unasked present that you have still to answer, with its `worth` on the day it came.
pub data Overture { treasure: TreasureId, worth: Crowns, due: Int }

// One last post meets you on the quay.
pub fn comes_in_time(due: Int) -> Bool { due <= last_month + 1 }

pub type Exchange = settled | they_owe(Debt) | you_owe(Overture)

pub data Relation { credit: Int = 0, exchange: Exchange = :settled, has_treaty: Bool = false }

// Why a move can't be made.
pub type Refusal =
  | not_yours
  | not_for_sale
  | still_answering
  | not_finer
  | too_poor
  | already_done
  | once_a_month
  | wrong_guest_count
  | no_treaty_on_offer
  | no_celebration
  | posting_is_over

pub data Game {
  seed: Int,
  treasures: Collection,
  calendar: List<Celebration> = [],
  month: Int = 1,
  purse: Crowns = 0,
  relations: [Relation; 8] = [Relation {}; 8],
  offenses: Int = 0,
  has_dined: Bool = false,
  has_inquired: Bool = false,
  attendances: List<Attendance> = [],
  reports: List<Report> = [],
  fortunes: List<Int> = [],  // Your fortune at the end of each month so far.
}

pub fn Game.new(seed: Int) -> Game {
  var rng = random.stream(seed, 0)
  var calendar_rng = random.stream(seed, 1)  // The turns of the months have streams 2 and up.
  Game { seed, treasures: deal.deal(edit rng), calendar: calendar.draw(edit calendar_rng) }
}

pub fn Game.relation(self, court: Court) -> edit Relation { @relations[Int(court)] }

pub fn Game.treasure(self, id: TreasureId) -> read Treasure { @treasures.get(id) }

pub fn Game.is_yours(self, id: TreasureId) -> Bool { @treasure(id).holder() == :you }

pub fn Game.treaty_count(self) -> Int { @relations.count(relation => relation.has_treaty) }

pub fn Game.has_sailed(self) -> Bool { @month > last_month }

pub fn Game.is_over(self) -> Bool { @has_sailed() or @treaty_count() == Court.all.size }

// The celebration that you've been invited to, until its month is over.
pub fn Game.invitation(self) -> Celebration? {
  @calendar.first_where(it => it.invitation_month() <= @month <= it.month)
}

pub fn Game.celebration(self) -> Celebration? { @calendar.first_where(it => it.month == @month) }

pub fn Game.attendance(self, month: Int) -> Attendance? {
  @attendances.first_where(it => it.month == month)
}

// The worth of the presents that courts will answer by the time you sail.
pub fn Game.awaited(self) -> Int {
  @relations.sum(it => {
    if it.exchange is :they_owe(debt) and comes_in_time(debt.due) { debt.worth } else { 0 }
  })
}

pub fn Game.fortune(self) -> Int { @purse + @cupboard().sum(item => item.worth()) + @awaited() }

pub fn Game.report(edit self, take news: News) { @reports.push(Report { month: @month, news }) }

pub fn Game.latest_news(self) -> List<News> {
  @reports.filter(report => report.month == @month).map(report => report.news)
}

pub fn Game.pay(edit self, price: Int) {
  if price > @purse { fail Refusal.too_poor }
  @purse -= price
}

pub fn Game.cupboard(self) -> List<Treasure> {
  @treasures.held_by(:you).sorted_by(item => item.history.latest().since)
}

// Each present that awaits an answer is still with its court, and is really worth what's recorded.
pub spec fn Game.debts_are_true(self) -> Bool {
  every court: Court {
    if @relation(court).exchange is :they_owe(debt) {
      stay = @treasure(debt.treasure).history.latest()
      stay.holder == :court(court)
        and stay.giver == :you
        and debt.worth == @treasure(debt.treasure).worth()
        and debt.due == stay.since + court.delay
        and @month < debt.due
    }
  }
}
