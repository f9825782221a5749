// The rules that every change to the saved data has to follow, whichever mutation or job makes it.
// Each is checked on every save, and if one is broken, nothing is saved.
//
// They're listed in team_rules.stet, auction_rules.stet and pledge_rules.stet, under three
// headings:
// - Proved. No change could break these, whatever rows it starts from.
// - Proved, starting from valid rows. validity.stet says what those are.
// - Only checked on each save.
part of state

pub State is saved_state.Stored {
  keeps_members = true
  keeps_jobs = true
  staff_role = Role.organizer.rank()  // The lowest rank for an export that takes `Staff`.

  fn rules(before: State, after: State, edit tx: saved_state.Tx) {
    // A new table won't compile until it's listed here, as a reminder to give it a rule.
    State {
      names: _,
      teams: _,
      seats: _,
      taken_off: _,
      auctions: _,
      pastes: _,
      sheets: _,
      confirmed: _,
      finished: _,
    } = after

    name_and_team_rules(before, after, edit tx)
    seat_rules(before, after, edit tx)
    auction_rules(before, after, edit tx)
    pledge_rules(before, after, edit tx)

    // Some rules' proofs start from valid rows, and every change leaves them valid.
    if not tx.skips_proof {
      proved require if before.is_valid() { after.is_valid() }
    }
  }

  // These also run at a start, on the rows that another release has saved.
  fn invariants(before: State, after: State, edit checks: saved_state.Checks) {
    no_debt = after.auctions.all_new_values(
      before.auctions,
      it => it.ledger,
      book => {
        List.filled_by(book.credits.size, place => book.spendable(place)).all(left => left >= 0)
      },
    )

    checks.guard_rule("no team is charged more than its credit", no_debt)
    checks.guard_rule("a team that has sealed pledges has a member", after.sheets_have_members())

    none_held = after.taken_off.size() == 0 or after.is_bidding()
    checks.guard_rule("anyone can join any team once no round is open", none_held)

    none_stray = after.sheets_are_in_rounds()
    checks.guard_rule("sealed pledges belong to an open round and a team with credit", none_stray)

    // At a start, `before` is empty. From then on, `rules` proves that the rows stay valid.
    may_be_start = before.auctions.size() == 0
    are_sound = not may_be_start or after.books_are_sound()
    checks.guard_rule("each team has one credit in an auction, which covers its pledges", are_sound)
    proved require if may_be_start and none_stray and are_sound { after.is_valid() }
  }
}

fn is_by_organizer(tx: saved_state.Tx) -> Bool { tx.role >= Role.organizer.rank() }

fn is_open(db: State, id: Str) -> Bool {
  db.auctions.read(id, auction => auction.stage is :bidding(_, _)) == true
}

// Whether this change has closed one of the auction's rounds.
fn has_closed(before: State, after: State, id: Str) -> Bool {
  was = before.auctions.get(id) else return false
  auction = after.auctions.get(id) else return false
  was.stage is :bidding(_, _) and auction.stage.step() > was.stage.step()
}
