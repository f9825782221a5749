// An auction's public record: its lots, each team's credit, and the pledges of the rounds that have
// closed. Every verdict, charge and balance is worked out from it, so none can get out of step.
import ../share/lots { Lot }
import ../share/volumes { Megabytes }
import ./accounting
import ./settlement { Outcome }

pub data Credit { key team_id: Text, amount: Megabytes }

// One team's pledges in one round, by lot number.
pub type Pledges = Map<Int, Megabytes>

// All the pledges of a round that has closed, by team id.
pub type Revealed = Map<Text, Pledges>

// A team's `place` is its position in `credits`, and in each of an Outcome's lists.
pub data Ledger {
  lots: List<Lot> = [],
  credits: List<Credit> = [],
  first: Revealed = Map(),
  rescue: Revealed = Map(),
}

pub fn Ledger.place_of(self, team_id: Str) -> Size? {
  claim if result is some(place) { place < @credits.size and @credits[place].team_id == team_id }
  claim (result is none) == every credit in @credits { credit.team_id != team_id }

  @credits.find_where(credit => credit.team_id == team_id)
}

pub fn pledge_on(pledges: Pledges, lot: Lot) -> Megabytes { pledges.get(lot.number) else 0 }

pub fn revealed_pledge(round: Revealed, team_id: Str, lot: Lot) -> Megabytes {
  if round.get(team_id) is some(pledges) { pledge_on(pledges, lot) } else { 0 }
}

pub fn Ledger.outcome(self, lot: Lot) -> Outcome {
  claim result.pledges.size == @credits.size and result.charges.size == @credits.size
  claim (result.verdict is :short) == not accounting.is_covered(self, lot)
  claim every place in 0..@credits.size {
    result.charges[place] == accounting.charge(self, place, lot)
  }

  claim if result.verdict is :short {
    result.pledges.sum() == accounting.all_backing(self, lot)
  } else {
    result.pledges.sum() >= lot.volume
  }

  claim if result.verdict is not :kept {
    every place in 0..@credits.size {
      result.pledges[place] == accounting.offered(self, @credits[place].team_id, lot)
    }
  }

  first = @credits.map(credit => revealed_pledge(@first, credit.team_id, lot))
  rescue = @credits.map(credit => revealed_pledge(@rescue, credit.team_id, lot))
  prove first.sum() == accounting.backing(@credits, @first, lot)
  prove rescue.sum() == accounting.backing(@credits, @rescue, lot)
  prove every i in 0..@credits.size {
    first[..i].sum() == accounting.backing(@credits[..i], @first, lot)
  }

  prove every i in 0..@credits.size {
    rescue[..i].sum() == accounting.backing(@credits[..i], @rescue, lot)
  }

  settlement.settle(lot.volume, first, rescue)
}

pub fn Ledger.is_short(self, lot: Lot) -> Bool { @outcome(lot).verdict is :short }

pub fn Ledger.total(self, pledges: Pledges) -> Int {
  claim result == accounting.total(self, pledges)

  @lots.sum(lot => Int(pledge_on(pledges, lot)))
}

pub fn Ledger.total_credit(self) -> Int { @credits.sum(credit => Int(credit.amount)) }

pub fn Ledger.volume_kept(self) -> Int {
  claim result
    == @lots.sum(lot => if accounting.is_covered(self, lot) { Int(lot.volume) } else { 0 })

  @lots.sum(lot => if @is_short(lot) { 0 } else { Int(lot.volume) })
}

// What a team pays for the lots that are kept.
pub fn Ledger.charged(self, place: Size) -> Int {
  require place < @credits.size
  claim result == @lots.sum(lot => accounting.charge(self, place, lot))

  @lots.sum(lot => Int(@outcome(lot).charges[place]))
}

// What a team has standing on lots that are short. It goes back unless they're rescued.
pub fn Ledger.standing(self, place: Size) -> Int {
  require place < @credits.size
  claim result == @lots.sum(lot => if accounting.is_covered(self, lot) {
    0
  } else {
    accounting.offered(self, @credits[place].team_id, lot)
  })

  @lots.sum(lot => if @is_short(lot) { Int(@outcome(lot).pledges[place]) } else { 0 })
}

// What a team can pledge in the next round.
pub fn Ledger.spendable(self, place: Size) -> Int {
  require place < @credits.size
  claim result == accounting.credit_left(self, place)

  @credits[place].amount - @charged(place) - @standing(place)
}
