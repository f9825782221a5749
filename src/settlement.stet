// Decides one lot: whether it's kept, and what each team pays. Every list here has an entry for
// each team, in the same order.
import ../share/volumes { Megabytes }

// A lot that's `short` when the rescue round ends is removed.
pub type Verdict = kept | rescued | short

// `pledges` has each team's total on the lot. Whatever isn't charged goes back to it.
pub data Outcome { verdict: Verdict, pledges: List<Size>, charges: List<Size> }

pub fn settle(volume: Megabytes, first: [Megabytes], rescue: [Megabytes]) -> Outcome {
  require first.size == rescue.size
  claim result.pledges.size == first.size and result.charges.size == first.size

  // A lot is kept exactly when its pledges cover it, so covering the shortfall always saves it.
  claim (result.verdict is :kept) == (first.sum() >= volume)
  claim (result.verdict is :short) == (first.sum() + rescue.sum() < volume)

  // The rescue round only counts for a lot that needed it.
  claim every i in 0..first.size {
    result.pledges[i] == if result.verdict is :kept { first[i] } else { first[i] + rescue[i] }
  }

  claim result.pledges.sum()
    == if result.verdict is :kept { first.sum() } else { first.sum() + rescue.sum() }

  // Failed pledges return in full, and the charges equal the volume kept.
  claim if result.verdict is :short {
    every charge in result.charges { charge == 0 }
  } else {
    is_fair_split(volume, result.pledges, result.charges)
  }

  claim result.charges.sum() == if result.verdict is :short { 0 } else { volume }

  // The rounding goes by the teams' order.
  claim if result.verdict is :kept {
    every i in 0..first.size {
      result.charges[i] == share(volume, first[..i].sum(), first[i], first.sum())
    }
  }

  claim if result.verdict is :rescued {
    every i in 0..first.size {
      result.charges[i] == share(
        volume,
        first[..i].sum() + rescue[..i].sum(),
        first[i] + rescue[i],
        first.sum() + rescue.sum(),
      )
    }
  }

  // Nobody pays more than they offered.
  claim every i in 0..first.size { result.charges[i] <= result.pledges[i] }

  if first.sum() >= volume {
    first_pledges = first.map(pledge => Size(pledge))
    return Outcome { verdict: :kept, pledges: first_pledges, charges: split(volume, first_pledges) }
  }

  pledges = combined(first, rescue)
  if pledges.sum() < volume {
    return Outcome { verdict: :short, pledges, charges: List.filled(pledges.size, Size(0)) }
  }

  Outcome { verdict: :rescued, pledges, charges: split(volume, pledges) }
}

fn combined(first: [Megabytes], rescue: [Megabytes]) -> List<Size> {
  require first.size == rescue.size
  claim result.size == first.size and result.sum() == first.sum() + rescue.sum()
  claim every i in 0..first.size { result[i] == first[i] + rescue[i] }
  claim every i in 0..first.size { result[..i].sum() == first[..i].sum() + rescue[..i].sum() }

  var totals = List<Size>()
  for i in 0..first.size { totals.push(first[i] + rescue[i]) }
  totals
}

// Each charge is less than a megabyte away from volume × pledge ÷ all the pledges.
spec fn is_fair_split(volume: Int, pledges: [Size], charges: [Size]) -> Bool {
  whole = pledges.sum()
  every i in 0..pledges.size {
    charges.get(i) is some(charge)
      and (whole == 0 or -whole < charge * whole - volume * pledges[i] < whole)
  }
}

// A team's charge, if the teams before it have pledged `ahead`, and all of them `whole`.
pub spec fn share(volume: Int, ahead: Int, own: Int, whole: Int) -> Int {
  opaque

  claim if 0 <= volume <= whole and ahead >= 0 and own >= 0 { 0 <= result <= own }
  claim if whole > 0 and volume >= 0 and ahead >= 0 and own >= 0 {
    -whole < result * whole - volume * own < whole
  }

  if whole <= 0 { 0 } else { volume * (ahead + own) / whole - volume * ahead / whole }
}

// Each share is rounded down, and its fraction is carried on to the next team, so none is lost.
fn split(volume: Megabytes, pledges: [Size]) -> List<Size> {
  require pledges.sum() >= volume
  claim result.size == pledges.size and result.sum() == volume
  claim is_fair_split(volume, pledges, result)
  claim every i in 0..pledges.size { result[i] <= pledges[i] }
  claim every i in 0..pledges.size {
    result[i] == share(volume, pledges[..i].sum(), pledges[i], pledges.sum())
  }

  whole = pledges.sum()
  if whole == 0 { return pledges }

  var charges = List<Size>(), carried = 0
  for at, pledge in pledges {
    invariant 0 <= carried < whole and charges.size == at
    invariant charges.sum() * whole + carried == volume * pledges[..at].sum()
    invariant every i in 0..at {
      charges[i] <= pledges[i] and -whole < charges[i] * whole - volume * pledges[i] < whole
    }

    invariant every i in 0..at {
      charges[i] == share(volume, pledges[..i].sum(), pledges[i], whole)
    }

    due = volume * pledge + carried
    proof carrying_gives_the_share(
      volume,
      pledges[..at].sum(),
      pledge,
      whole,
      charges.sum(),
      carried,
    )
    charges.push(due / whole)
    carried = due % whole
  }

  charges
}

proof fn carrying_gives_the_share(
  volume: Int,
  ahead: Int,
  own: Int,
  whole: Int,
  charged: Int,
  carried: Int,
) {
  require volume >= 0 and ahead >= 0 and own >= 0
  require 0 <= carried < whole and charged * whole + carried == volume * ahead
  claim (volume * own + carried) / whole == share(volume, ahead, own, whole)
}
