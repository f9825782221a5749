// How far an auction has got.

pub type Round = first | rescue
pub type Stage = draft | bidding(round: Round, closes_at: Moment) | settled(at: Moment)

pub table Stage.step(self) -> Int {
  :draft               => 0
  :bidding(:first, _)  => 1
  :bidding(:rescue, _) => 2
  :settled(_)          => 3
}
