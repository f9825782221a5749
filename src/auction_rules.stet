// The rules about an auction and its rounds. rules.stet says how to read them.
part of state

fn auction_rules(before: State, after: State, edit tx: saved_state.Tx) {
  (now, is_organizer) = (tx.now, is_by_organizer(tx))

  // ## Proved

  kept_lots = tx.keeps_rule(
    "bidding opens on the lots that its lines and selectors make",
    opens_on_its_lines(before, after),
  )
  proved require kept_lots

  kept_terms = tx.keeps_rule(
    "once bidding opens, the selectors, the lots and the credit never change",
    terms_are_fixed(before, after),
  )
  proved require kept_terms

  kept_final = tx.keeps_rule(
    "a closed round never reopens, and its pledges never change",
    closed_is_final(before, after),
  )
  proved require kept_final

  kept_rescue = tx.keeps_rule("a short lot gets a rescue round", rescue_is_offered(before, after))
  proved require kept_rescue

  kept_hour = tx.keeps_rule(
    "a rescue round lasts an hour, unless every team with credit and a member has finished",
    rescue_lasts_an_hour(before, after, now),
  )
  proved require kept_hour

  // ## Proved, starting from valid rows

  is_faithful = closes_faithfully(before, after)
  tx.guard_rule("a round closes on just the pledges that were sealed", is_faithful)
  if not tx.skips_proof {
    proved require if before.is_valid() { is_faithful }
  }

  // ## Only checked on each save

  tx.guard_rule(
    "only an organizer or a deadline can change an auction",
    is_organizer or only_closes_overdue(before, after, now),
  )
}

// The organizer's preview is made from the lines and selectors, so these are the lots that she has
// seen.
fn opens_on_its_lines(before: State, after: State) -> Bool {
  after.auctions.all_changes(before.auctions, (id, old_auction, new_auction) => {
    auction = new_auction else return true
    was_draft = old_auction is not some(was) or was.stage is :draft
    if not was_draft or auction.stage is :draft { return true }
    reading = lots.read(after.pastes.get(id) else "", auction.selectors)
    reading.problems.is_empty() and reading.lots == auction.ledger.lots
  })
}

fn terms_are_fixed(before: State, after: State) -> Bool {
  after.auctions.all_changes(before.auctions, (_, old_auction, new_auction) => {
    was = old_auction else return true
    if was.stage is :draft { return true }
    auction = new_auction else return false
    was.storage == auction.storage
      and was.selectors == auction.selectors
      and was.ledger.lots == auction.ledger.lots
      and was.ledger.credits == auction.ledger.credits
  })
}

fn closed_is_final(before: State, after: State) -> Bool {
  after.auctions.all_changes(before.auctions, (_, old_auction, new_auction) => {
    was = old_auction else return true
    auction = new_auction else return was.stage is :draft
    match was.stage {
      :draft => auction.stage.step() <= 1
      :bidding(:first, _) => auction.stage is not :draft and auction.ledger.rescue.is_empty()
      :bidding(:rescue, _) => auction.stage.step() >= 2 and auction.ledger.first == was.ledger.first
      :settled(_) => auction == was
    }
  })
}

fn rescue_is_offered(before: State, after: State) -> Bool {
  after.auctions.all_changes(before.auctions, (_, old_auction, new_auction) => {
    auction = new_auction else return true
    is_skipped = old_auction?.stage is some(:bidding(:first, _)) and auction.stage is :settled(_)
    not is_skipped or not auction.ledger.lots.any(lot => auction.ledger.is_short(lot))
  })
}

// The hour is counted from `rescue_opened_at`, so only the change that opens the round may set
// that.
fn rescue_lasts_an_hour(before: State, after: State, now: Moment) -> Bool {
  after.auctions.all_changes(before.auctions, (id, old_auction, new_auction) => {
    auction = new_auction else return true
    was = old_auction else return auction.stage is :draft
    is_opening = was.stage.step() < 2 and auction.stage.step() == 2
    if auction.rescue_opened_at != if is_opening { some(now) } else { was.rescue_opened_at } {
      return false
    }

    opened_at = auction.rescue_opened_at else return true
    if auction.stage is :bidding(:rescue, closes_at) { return closes_at >= opened_at + 1h }
    was.stage is not :bidding(:rescue, _)
      or now >= opened_at + 1h
      or was.ledger.credits.all(credit => {
        before.team_size(credit.team_id) == 0
          or before.finished.get((id, credit.team_id)) == some(:rescue)
      })
  })
}

fn closes_faithfully(before: State, after: State) -> Bool {
  after.auctions.all_changes(before.auctions, (id, _, _) => {
    not has_closed(before, after, id) or reveals_every_sheet(before, after, id)
  })
}

fn reveals_every_sheet(before: State, after: State, id: Str) -> Bool {
  claim if before.is_valid() { result == is_revealed(before, after, id) }

  book = after.auctions.get(id)?.ledger else return false
  was_first = before.auctions.get(id)?.stage is some(:bidding(:first, _))
  revealed = if was_first { book.first } else { book.rescue }
  none_lost = before.sheet_keys().all(key => key.0 != id or revealed.has(key.1))
  none_altered = revealed.all((team_id, pledges) => {
    before.sheets.get((id, team_id)) is some(stored)
      and stored.read(private_rows.read_as(team_id))?.pledges == pledges
  })

  none_lost and none_altered and after.sheet_keys().all(key => key.0 != id)
}

// Each team's pledges are in the ledger just as they were sealed, and none stays behind.
spec fn is_revealed(before: State, after: State, id: Str) -> Bool {
  book = after.auctions.row(id)?.ledger else return false
  was_first = before.auctions.row(id)?.stage is some(:bidding(:first, _))
  revealed = if was_first { book.first } else { book.rescue }
  every team_id: Text {
    revealed.get(team_id) == before.sealed_by(id, team_id)
      and after.sheets.row((Text(id), team_id)) is none
  }
}

fn only_closes_overdue(before: State, after: State, now: Moment) -> Bool {
  after.pastes.all_changes(before.pastes, (_, _, _) => false)
    and after.auctions.all_changes(before.auctions, (id, old_auction, _) => {
      is_overdue = old_auction?.stage is some(:bidding(_, closes_at)) and closes_at <= now
      is_overdue and has_closed(before, after, id)
    })
}
