// An auction's public record: its lots, each team's credit, and the pledges of the rounds that have
// closed. Every verdict, charge and balance is worked out from it, so none can get out of step.
import ../share/lots { Lot }
import ../share/volumes { Megabytes }
import ./settlement { Outcome }

pub data Credit { key team_id: Text, amount: Megabytes }

// One team's pledges in one round, by lot number.
pub type Pledges = Map<Int, Megabytes>

// All the pledges of a round that has closed, by team id.
pub type Revealed = Map<Text, Pledges>

// A team's `place` is its position in `credits`, and in each of an Outcome's lists.
pub data Ledger {
  lots: List<Lot> = [],
  credits: List<Credit> = [],
  first: Revealed = Map(),
  rescue: Revealed = Map(),
}

pub fn Ledger.place_of(self, team_id: Str) -> Size? {
  claim if result is some(place) { place < @credits.size and @credits[place].team_id == team_id }

  @credits.find_where(credit => credit.team_id == team_id)
}

pub fn pledge_on(pledges: Pledges, lot: Lot) -> Megabytes { pledges.get(lot.number) else 0 }

pub fn revealed_pledge(round: Revealed, team_id: Str, lot: Lot) -> Megabytes {
  if round.get(team_id) is some(pledges) { pledge_on(pledges, lot) } else { 0 }
}

pub fn Ledger.outcome(self, lot: Lot) -> Outcome {
  first = @credits.map(credit => revealed_pledge(@first, credit.team_id, lot))
  rescue = @credits.map(credit => revealed_pledge(@rescue, credit.team_id, lot))
  settlement.settle(lot.volume, first, rescue)
}

pub fn Ledger.is_short(self, lot: Lot) -> Bool { @outcome(lot).verdict is :short }

pub fn Ledger.total(self, pledges: Pledges) -> Int {
  @lots.sum(lot => Int(pledge_on(pledges, lot)))
}

pub fn Ledger.total_credit(self) -> Int { @credits.sum(credit => Int(credit.amount)) }

pub fn Ledger.volume_kept(self) -> Int {
  @lots.sum(lot => if @is_short(lot) { 0 } else { Int(lot.volume) })
}

// What a team pays for the lots that are kept.
pub fn Ledger.charged(self, place: Size) -> Int {
  require place < @credits.size

  @lots.sum(lot => Int(@outcome(lot).charges[place]))
}

// What a team has standing on lots that are short. It goes back unless they're rescued.
pub fn Ledger.standing(self, place: Size) -> Int {
  require place < @credits.size

  @lots.sum(lot => if @is_short(lot) { Int(@outcome(lot).pledges[place]) } else { 0 })
}

// What a team can pledge in the next round.
pub fn Ledger.spendable(self, place: Size) -> Int {
  require place < @credits.size

  @credits[place].amount - @charged(place) - @standing(place)
}
