// The rules that every change to the saved data has to follow, whichever mutation or job makes it.
// If one is broken, nothing is saved. Each `proved require` shows that no change could break one.
part of state

pub State is saved_state.Stored {
  keeps_members = true
  keeps_jobs = true
  staff_role = Role.organizer.rank()  // The lowest rank for an export that takes `Staff`.

  fn rules(before: State, after: State, edit tx: saved_state.Tx) {
    // A new table won't compile until it's listed here.
    State { names, teams, seats, auctions, pastes, sheets } = after
    is_organizer = tx.role >= Role.organizer.rank()

    // ## People and teams

    only_own_name = names.all_changes(before.names, (user_id, _, _) => user_id == tx.user_id)
    tx.guard_rule("only an organizer can set someone else's name", is_organizer or only_own_name)

    same_teams = teams.all_changes(before.teams, (_, _, _) => false)
    kept_teams = tx.keeps_rule("only an organizer can change the teams", is_organizer or same_teams)
    proved require kept_teams

    // Otherwise an organizer could read a team's pledges by joining it, or by adding a friend.
    seats_are_fair = seats.all_changes(before.seats, (user_id, old_seat, new_seat) => {
      is_free_to_seat = is_organizer and not before.is_bidding()
      seat = new_seat else return is_free_to_seat or (is_organizer and not names.has(user_id))
      is_by_teammate = before.team_of(tx.user_id) == seat.team_id
      is_first_member = is_organizer and before.team_size(seat.team_id) == 0
      is_free_to_seat or (old_seat is none and (is_by_teammate or is_first_member))
    })

    tx.guard_rule("only a team decides who joins it during a round", seats_are_fair)

    // ## Auctions

    same_auctions = auctions.all_changes(before.auctions, (_, _, _) => false)
      and pastes.all_changes(before.pastes, (_, _, _) => false)
    tx.guard_rule("only an organizer can change an auction", is_organizer or same_auctions)

    terms_are_fixed = auctions.all_changes(before.auctions, (_, old_auction, new_auction) => {
      was = old_auction else return true
      was.stage is :draft or (new_auction is some(auction) and has_same_terms(was, auction))
    })

    kept_terms =
      tx.keeps_rule("once bidding opens, the lots and the credit never change", terms_are_fixed)
    proved require kept_terms

    // ## Pledges

    by_members = sheets.all_changes(before.sheets, ((_, team_id), _, new_sheet) => {
      new_sheet?.owner == team_id and before.team_of(tx.user_id) == team_id
    })

    kept_members = tx.keeps_rule("only a team's members change its pledges", by_members)
    proved require kept_members

    in_time = sheets.all_changes(before.sheets, ((id, _), _, new_sheet) => {
      new_sheet is none
        or (auctions.get(id)?.stage is some(:bidding(_, closes_at)) and tx.now < closes_at)
    })

    kept_deadline = tx.keeps_rule("pledges are only made before the deadline", in_time)
    proved require kept_deadline

    within_credit = sheets.all_changes(before.sheets, ((id, team_id), _, new_sheet) => {
      stored = new_sheet else return true
      sheet = stored.read(private_rows.read_as(team_id)) else return false
      auctions.get(id) is some(auction) and can_afford(auction.ledger, team_id, sheet.pledges)
    })

    kept_credit = tx.keeps_rule("a team never commits more than it holds", within_credit)
    proved require kept_credit
  }
}

fn has_same_terms(was: Auction, auction: Auction) -> Bool {
  was.storage == auction.storage
    and was.ledger.lots == auction.ledger.lots
    and was.ledger.credits == auction.ledger.credits
}

fn can_afford(book: Ledger, team_id: Str, pledges: Pledges) -> Bool {
  book.place_of(team_id) is some(place) and book.total(pledges) <= book.spendable(place)
}
