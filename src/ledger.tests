pub fn lot_of(number: Int, volume: Megabytes) -> Lot {
  Lot { number, section: "", pattern: "", examples: [], line_count: 1, volume }
}

pub fn pledges_of(amounts: [(Int, Megabytes)]) -> Pledges { Map.of(amounts, pair => pair) }

// Lot 1 has an excess of 100, lot 2 is 50 short, and lot 3 is 280 short.
fn after_first_round() -> Ledger {
  var book = Ledger {
    lots: [lot_of(1, 100), lot_of(2, 80), lot_of(3, 300)],
    credits: [Credit { team_id: "red", amount: 200 }, Credit { team_id: "blue", amount: 100 }],
  }

  book.first["red"] = pledges_of([(1, 150), (2, 30)])
  book.first["blue"] = pledges_of([(1, 50), (3, 20)])
  book
}

test "after the first round an excess can be spent again, but a pledge on a short lot stands" {
  book = after_first_round()
  expect (book.charged(0), book.standing(0), book.spendable(0)) == (75, 30, 95)
  expect (book.charged(1), book.standing(1), book.spendable(1)) == (25, 20, 55)
  expect book.volume_kept() == 100
}

test "a rescued lot is charged to the teams of both rounds" {
  var book = after_first_round()
  book.rescue["blue"] = pledges_of([(2, 50)])
  expect (book.charged(0), book.charged(1), book.volume_kept()) == (105, 75, 180)
}
