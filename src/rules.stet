// The rules that every change to the saved data has to follow, whichever mutation or job makes it.
// If one is broken, nothing is saved. Each `proved require` shows that no change could break one.
part of state

pub State is saved_state.Stored {
  keeps_members = true
  keeps_jobs = true
  staff_role = Role.organizer.rank()  // The lowest rank for an export that takes `Staff`.

  fn rules(before: State, after: State, edit tx: saved_state.Tx) {
    // A new table won't compile until it's listed here, as a reminder to give it a rule.
    State {
      names: _,
      teams: _,
      seats: _,
      taken_off: _,
      auctions: _,
      pastes: _,
      sheets: _,
      confirmed: _,
      finished: _,
    } = after

    (user_id, now, is_organizer) = (copy tx.user_id, tx.now, tx.role >= Role.organizer.rank())

    // ## People and teams

    only_own_name = after.names.all_changes(before.names, (id, _, _) => id == user_id)
    tx.guard_rule("only an organizer can set someone else's name", is_organizer or only_own_name)

    tx.guard_rule("no two people or teams have the same name", new_names_are_free(before, after))

    same_teams = after.teams.all_changes(before.teams, (_, _, _) => false)
    kept_teams = tx.keeps_rule("only an organizer can change the teams", is_organizer or same_teams)
    proved require kept_teams

    kept_seats = tx.keeps_rule(
      "only a team decides who is on it during a round",
      seats_are_fair(before, after, user_id, is_organizer),
    )
    proved require kept_seats

    // Only withdrawing an invitation removes an account (main.stet), so they never signed in.
    nobody_leaves = after.seats.all_changes(before.seats, (id, old_seat, _) => {
      seat = old_seat else return true
      not before.is_bidding()
        or stays_on(before, after, user_id, seat.team_id)
        or tx.members.get(id) is none
    })

    tx.guard_rule(
      "during a round, a seat only goes by a teammate or with its account",
      nobody_leaves,
    )

    kept_sides = tx.keeps_rule("nobody is on two teams in one round", nobody_crosses(before, after))
    proved require kept_sides

    by_consent = joins_are_by_consent(before, after, user_id)
    tx.guard_rule("only its members add someone to a team that has sealed pledges", by_consent)
    if not tx.skips_proof {
      proved require if before.is_valid() and before.has_no_orphan_sheet() { by_consent }
    }

    tx.guard_rule(
      "only its members add someone to a team whose list has been confirmed",
      confirmed_lists_are_kept(before, after, user_id),
    )

    // ## Auctions

    tx.guard_rule(
      "only an organizer or a deadline can change an auction",
      is_organizer or only_closes_overdue(before, after, now),
    )

    kept_lots = tx.keeps_rule(
      "bidding opens on the lots that its lines and selectors make",
      opens_on_its_lines(before, after),
    )
    proved require kept_lots

    kept_terms = tx.keeps_rule(
      "once bidding opens, the selectors, the lots and the credit never change",
      terms_are_fixed(before, after),
    )
    proved require kept_terms

    kept_final = tx.keeps_rule(
      "a closed round never reopens, and its pledges never change",
      closed_is_final(before, after),
    )
    proved require kept_final

    kept_rescue = tx.keeps_rule("a short lot gets a rescue round", rescue_is_offered(before, after))
    proved require kept_rescue

    kept_hour = tx.keeps_rule(
      "a rescue round lasts an hour, unless every team with credit and a member has finished",
      rescue_lasts_an_hour(before, after, now),
    )
    proved require kept_hour

    closes_faithfully = after.auctions.all_changes(before.auctions, (id, _, _) => {
      not has_closed(before, after, id) or reveals_every_sheet(before, after, id)
    })

    tx.guard_rule("a round closes on just the pledges that were sealed", closes_faithfully)
    if not tx.skips_proof {
      proved require if before.is_valid() { closes_faithfully }
    }

    // ## Pledges

    kept_members = tx.keeps_rule(
      "only a team's members change its pledges",
      pledges_are_own(before, after, user_id),
    )
    proved require kept_members

    kept_consent = tx.keeps_rule(
      "a member pledges only once she has confirmed her team's list",
      pledges_are_confirmed(before, after, user_id),
    )
    proved require kept_consent

    kept_confirmations = tx.keeps_rule(
      "a member confirms only for herself, once bidding has opened, and that lasts",
      confirmations_are_own(before, after, user_id),
    )
    proved require kept_confirmations

    kept_deadline = tx.keeps_rule(
      "pledges are only made before the deadline",
      pledges_are_in_time(before, after, now),
    )
    proved require kept_deadline

    kept_credit = tx.keeps_rule(
      "a team never commits more than it holds",
      pledges_are_affordable(before, after),
    )
    proved require kept_credit

    kept_short = tx.keeps_rule(
      "a lot that's kept takes no more pledges",
      pledges_are_on_short_lots(before, after),
    )
    proved require kept_short

    kept_secret = tx.keeps_rule(
      "a pledge changes nothing that others can see",
      pledges_leave_no_trace(before, after),
    )
    proved require kept_secret

    speaks_for_team = after.finished.all_changes(before.finished, ((_, team_id), _, _) => {
      before.seats.get(user_id)?.team_id == team_id
    })

    kept_voice = tx.keeps_rule("only a team's members say that it has finished", speaks_for_team)
    proved require kept_voice

    // Several proofs above start from valid rows, and every change leaves them valid.
    if not tx.skips_proof {
      proved require if before.is_valid() { after.is_valid() }
    }
  }

  // These also run at a start, on the rows that another release has saved.
  fn invariants(before: State, after: State, edit checks: saved_state.Checks) {
    no_debt = after.auctions.all_new_values(
      before.auctions,
      it => it.ledger,
      book => {
        List.filled_by(book.credits.size, place => book.spendable(place)).all(left => left >= 0)
      },
    )

    checks.guard_rule("no team is charged more than its credit", no_debt)
    checks.guard_rule("a team that has sealed pledges has a member", after.sheets_have_members())

    none_held = after.taken_off.size() == 0 or after.is_bidding()
    checks.guard_rule("anyone can join any team once no round is open", none_held)

    none_stray = after.sheets_are_in_rounds()
    checks.guard_rule("sealed pledges belong to an open round and a team with credit", none_stray)

    // At a start, `before` is empty. From then on, `rules` proves that the rows stay valid.
    may_be_start = before.auctions.size() == 0
    are_sound = not may_be_start or after.books_are_sound()
    checks.guard_rule("each team has one credit in an auction, which covers its pledges", are_sound)
    proved require if may_be_start and none_stray and are_sound { after.is_valid() }
  }
}

// Most screens show people and teams by name alone. Two that an earlier release saved may stay.
fn new_names_are_free(before: State, after: State) -> Bool {
  after.names.all_new_values(
    before.names,
    name => copy name,
    name => after.names.all().values().count(other => read_alike(other, name)) == 1,
  )
    and after.teams.all_new_values(
      before.teams,
      team => copy team.name,
      name => after.teams.all().values().count(other => read_alike(other.name, name)) == 1,
    )
}

// Otherwise an organizer could read a team's pledges by joining it, or by adding a friend. Someone
// whose invitation is withdrawn has never signed in, so their seat can go at any time.
fn seats_are_fair(before: State, after: State, user_id: Str, is_organizer: Bool) -> Bool {
  after.seats.all_changes(before.seats, (seated_id, old_seat, new_seat) => {
    if is_organizer and not before.is_bidding() { return true }
    if old_seat is some(was) and new_seat is none {
      return stays_on(before, after, user_id, was.team_id)
        or (is_organizer and not after.names.has(seated_id))
    }

    seat = new_seat else return true
    is_by_teammate = before.team_of(user_id) == seat.team_id
    is_first_member = is_organizer and before.team_size(seat.team_id) == 0
    old_seat is none and (is_by_teammate or is_first_member)
  })
}

// Whoever takes a teammate off has to stay, so it isn't herself, and the team keeps a member.
fn stays_on(before: State, after: State, user_id: Str, team_id: Str) -> Bool {
  before.team_of(user_id) == team_id and after.team_of(user_id) == team_id
}

// Otherwise they'd carry what they know of one team's pledges to another.
fn nobody_crosses(before: State, after: State) -> Bool {
  if not (before.is_bidding() and after.is_bidding()) { return true }
  after.seats.all_changes(before.seats, (id, _, _) => keeps_their_side(before, after, id))
    and after.taken_off.all_changes(
      before.taken_off,
      (id, _, _) => keeps_their_side(before, after, id),
    )
}

fn keeps_their_side(before: State, after: State, user_id: Str) -> Bool {
  was = before.team_of(user_id) else before.taken_off.get(user_id) else return true
  side = after.team_of(user_id)
    else after.taken_off.get(user_id)
    else return not after.names.has(user_id)
  side == was
}

// Whoever joins a team can read its sealed pledges, however the rule above lets them in.
fn joins_are_by_consent(before: State, after: State, user_id: Str) -> Bool {
  after.seats.all_changes(before.seats, (_, _, new_seat) => {
    seat = new_seat else return true
    before.team_of(user_id) == seat.team_id or before.sheet_keys().all(key => key.1 != seat.team_id)
  })
}

// So a member's pledges are seen only by those she confirmed, or whom her team added afterwards.
fn confirmed_lists_are_kept(before: State, after: State, user_id: Str) -> Bool {
  after.seats.all_changes(before.seats, (_, _, new_seat) => {
    seat = new_seat else return true
    before.team_of(user_id) == seat.team_id or before.confirmed.all().keys().all(key => {
      before.confirmed.get(key) != seat.team_id or not is_open(before, key.0)
    })
  })
}

fn is_open(db: State, id: Str) -> Bool {
  db.auctions.read(id, auction => auction.stage is :bidding(_, _)) == true
}

fn only_closes_overdue(before: State, after: State, now: Moment) -> Bool {
  after.pastes.all_changes(before.pastes, (_, _, _) => false)
    and after.auctions.all_changes(before.auctions, (id, old_auction, _) => {
      is_overdue = old_auction?.stage is some(:bidding(_, closes_at)) and closes_at <= now
      is_overdue and has_closed(before, after, id)
    })
}

// The organizer's preview is made from the lines and selectors, so these are the lots that she has
// seen.
fn opens_on_its_lines(before: State, after: State) -> Bool {
  after.auctions.all_changes(before.auctions, (id, old_auction, new_auction) => {
    auction = new_auction else return true
    was_draft = old_auction is not some(was) or was.stage is :draft
    if not was_draft or auction.stage is :draft { return true }
    reading = lots.read(after.pastes.get(id) else "", auction.selectors)
    reading.problems.is_empty() and reading.lots == auction.ledger.lots
  })
}

fn terms_are_fixed(before: State, after: State) -> Bool {
  after.auctions.all_changes(before.auctions, (_, old_auction, new_auction) => {
    was = old_auction else return true
    if was.stage is :draft { return true }
    auction = new_auction else return false
    was.storage == auction.storage
      and was.selectors == auction.selectors
      and was.ledger.lots == auction.ledger.lots
      and was.ledger.credits == auction.ledger.credits
  })
}

fn closed_is_final(before: State, after: State) -> Bool {
  after.auctions.all_changes(before.auctions, (_, old_auction, new_auction) => {
    was = old_auction else return true
    auction = new_auction else return was.stage is :draft
    match was.stage {
      :draft => auction.stage.step() <= 1
      :bidding(:first, _) => auction.stage is not :draft and auction.ledger.rescue.is_empty()
      :bidding(:rescue, _) => auction.stage.step() >= 2 and auction.ledger.first == was.ledger.first
      :settled(_) => auction == was
    }
  })
}

fn rescue_is_offered(before: State, after: State) -> Bool {
  after.auctions.all_changes(before.auctions, (_, old_auction, new_auction) => {
    auction = new_auction else return true
    is_skipped = old_auction?.stage is some(:bidding(:first, _)) and auction.stage is :settled(_)
    not is_skipped or not auction.ledger.lots.any(lot => auction.ledger.is_short(lot))
  })
}

// The hour is counted from `rescue_opened_at`, so only the change that opens the round may set
// that.
fn rescue_lasts_an_hour(before: State, after: State, now: Moment) -> Bool {
  after.auctions.all_changes(before.auctions, (id, old_auction, new_auction) => {
    auction = new_auction else return true
    was = old_auction else return auction.stage is :draft
    is_opening = was.stage.step() < 2 and auction.stage.step() == 2
    if auction.rescue_opened_at != if is_opening { some(now) } else { was.rescue_opened_at } {
      return false
    }

    opened_at = auction.rescue_opened_at else return true
    if auction.stage is :bidding(:rescue, closes_at) { return closes_at >= opened_at + 1h }
    was.stage is not :bidding(:rescue, _)
      or now >= opened_at + 1h
      or was.ledger.credits.all(credit => {
        before.team_size(credit.team_id) == 0
          or before.finished.get((id, credit.team_id)) == some(:rescue)
      })
  })
}

// Whether this change has closed one of the auction's rounds.
fn has_closed(before: State, after: State, id: Str) -> Bool {
  was = before.auctions.get(id) else return false
  auction = after.auctions.get(id) else return false
  was.stage is :bidding(_, _) and auction.stage.step() > was.stage.step()
}

fn reveals_every_sheet(before: State, after: State, id: Str) -> Bool {
  claim if before.is_valid() { result == is_revealed(before, after, id) }

  book = after.auctions.get(id)?.ledger else return false
  was_first = before.auctions.get(id)?.stage is some(:bidding(:first, _))
  revealed = if was_first { book.first } else { book.rescue }
  none_lost = before.sheet_keys().all(key => key.0 != id or revealed.has(key.1))
  none_altered = revealed.all((team_id, pledges) => {
    before.sheets.get((id, team_id)) is some(stored)
      and stored.read(private_rows.read_as(team_id))?.pledges == pledges
  })

  none_lost and none_altered and after.sheet_keys().all(key => key.0 != id)
}

// Each team's pledges are in the ledger just as they were sealed, and none stays behind.
spec fn is_revealed(before: State, after: State, id: Str) -> Bool {
  book = after.auctions.row(id)?.ledger else return false
  was_first = before.auctions.row(id)?.stage is some(:bidding(:first, _))
  revealed = if was_first { book.first } else { book.rescue }
  every team_id: Text {
    revealed.get(team_id) == before.sealed_by(id, team_id)
      and after.sheets.row((Text(id), team_id)) is none
  }
}

// A sheet is only removed by the change that reveals it.
fn pledges_are_own(before: State, after: State, user_id: Str) -> Bool {
  after.sheets.all_changes(before.sheets, ((id, team_id), _, new_sheet) => {
    stored = new_sheet else return has_closed(before, after, id)
    stored.owner == team_id and before.seats.get(user_id)?.team_id == team_id
  })
}

fn pledges_are_confirmed(before: State, after: State, user_id: Str) -> Bool {
  after.sheets.all_changes(before.sheets, ((id, team_id), _, new_sheet) => {
    new_sheet is none or before.confirmed.get((id, user_id)) == team_id
  })
}

// Before bidding opens, an organizer could still change the list.
fn confirmations_are_own(before: State, after: State, user_id: Str) -> Bool {
  after.confirmed.all_changes(before.confirmed, ((id, confirmer_id), _, new_team) => {
    team_id = new_team else return false
    confirmer_id == user_id and before.team_of(user_id) == team_id and is_open(before, id)
  })
}

fn pledges_leave_no_trace(before: State, after: State) -> Bool {
  State { names, teams, seats, taken_off, auctions, pastes, confirmed, finished, sheets } = after
  sheets.all_changes(before.sheets, (_, _, new_sheet) => new_sheet is none)
    or (names.all_changes(before.names, (_, _, _) => false)
      and teams.all_changes(before.teams, (_, _, _) => false)
      and seats.all_changes(before.seats, (_, _, _) => false)
      and taken_off.all_changes(before.taken_off, (_, _, _) => false)
      and auctions.all_changes(before.auctions, (_, _, _) => false)
      and pastes.all_changes(before.pastes, (_, _, _) => false)
      and confirmed.all_changes(before.confirmed, (_, _, _) => false)
      and finished.all_changes(before.finished, (_, _, _) => false))
}

fn pledges_are_in_time(before: State, after: State, now: Moment) -> Bool {
  after.sheets.all_changes(before.sheets, ((id, _), _, new_sheet) => {
    new_sheet is none
      or (after.auctions.get(id)?.stage is some(:bidding(_, closes_at)) and now < closes_at)
  })
}

fn pledges_are_affordable(before: State, after: State) -> Bool {
  after.sheets.all_changes(before.sheets, ((id, team_id), _, new_sheet) => {
    stored = new_sheet else return true
    sheet = stored.read(private_rows.read_as(team_id)) else return false
    book = after.auctions.get(id)?.ledger else return false
    book.place_of(team_id) is some(place) and book.total(sheet.pledges) <= book.spendable(place)
  })
}

// Otherwise a kept lot's excess wouldn't return in proportion to its pledges. A pledge that's left
// as it was needs no test, since a lot is only kept by the change that reveals every sheet.
fn pledges_are_on_short_lots(before: State, after: State) -> Bool {
  after.sheets.all_changes(before.sheets, ((id, team_id), old_sheet, new_sheet) => {
    stored = new_sheet else return true
    sheet = stored.read(private_rows.read_as(team_id)) else return false
    book = after.auctions.get(id)?.ledger else return false
    sheet.pledges.all((number, amount) => {
      is_as_it_was = old_sheet is some(was)
        and was.read(private_rows.read_as(team_id))?.pledges.get(number) == amount
      is_as_it_was
        or (book.lots.first_where(it => it.number == number) is some(lot) and book.is_short(lot))
    })
  })
}
