// Who may see and do what. Queries and mutations ask these functions, and don't test the user
// themselves. An export that takes `Staff` is for organizers alone.
import calls
import server/backend { User }
import server/private_rows
import ../share/stages { Round }
import ./roles { Role }
import ./state { Auction, Sheet, State }

pub fn is_organizer(user: User) -> Bool { user.role >= Role.organizer.rank() }

// ## Teams

// A member judges by address who may read her pledges. An organizer has them all on her own list.
pub fn may_see_email(db: State, user: User, person_id: Str) -> Bool {
  if is_organizer(user) { return true }
  own_team = db.team_of(user.id) else return false
  db.team_of(person_id) is not some(team_id) or team_id == own_team
}

// Returns why `user` may not add someone to this team, or none if they may.
pub fn seating_refusal(db: State, user: User, team_id: Str) -> Str? {
  if db.team_of(user.id) == team_id { return none }
  if not is_organizer(user) {
    return "Only an organizer or one of the team's members can add someone to it."
  }

  // An empty team has no pledges to give away, and nobody else to add its first member.
  if db.is_bidding() and db.team_size(team_id) > 0 {
    return "While a round is open, only the team's own members can add someone to it."
  }

  none
}

pub fn check_may_seat(db: State, user: User, team_id: Str) {
  if seating_refusal(db, user, team_id) is some(reason) { fail calls.forbidden(reason) }
}

// Returns why `user` may not take this person off this team, or none if they may.
pub fn unseating_refusal(db: State, user: User, team_id: Str, person_id: Str) -> Str? {
  if is_organizer(user) and not db.is_bidding() { return none }
  if db.team_of(user.id) == team_id {
    return if person_id == user.id { "You can't take yourself off your team." } else { none }
  }

  if is_organizer(user) {
    "While a round is open, only the team's own members can take someone off it."
  } else {
    "Only an organizer or one of the team's members can take someone off it."
  }
}

pub fn check_may_unseat(db: State, user: User, team_id: Str, person_id: Str) {
  if unseating_refusal(db, user, team_id, person_id) is some(reason) {
    fail calls.forbidden(reason)
  }
}

// ## Auctions

// Anyone who is signed in may read an auction, since it holds no sealed pledges.
pub fn auction(db: State, id: Str) -> Auction {
  db.auctions.get(id)
    else fail calls.not_found("There's no such auction. It may have been deleted.")
}

pub fn draft(db: State, id: Str) -> Auction {
  found = auction(db, id)
  if found.stage is not :draft {
    fail calls.invalid("Bidding has opened, so this auction can no longer be changed.")
  }

  found
}

// ## Pledges

// Returns the user's team and its place in the ledger, if they may pledge in this auction.
pub fn bidder(db: State, user: User, bid_in: Auction) -> (Text, Size) {
  team_id = db.team_of(user.id) else fail calls.forbidden("You have to be on a team to pledge.")
  place = bid_in.ledger.place_of(team_id)
    else fail calls.forbidden("Your team has no credit in this auction.")
  (team_id, place)
}

pub fn check_has_confirmed(db: State, user: User, auction_id: Str, team_id: Str) {
  if not db.has_confirmed(auction_id, user.id, team_id) {
    fail calls.forbidden("Confirm your team's list before you pledge.")
  }
}

// This goes by the clock too, since the job that closes a round may run a little late.
pub fn deadline_of_open_round(bid_in: Auction, round: Round, now: Moment) -> Moment {
  claim succeeds
    == (bid_in.stage is :bidding(current, deadline) and current == round and now < deadline)

  match bid_in.stage {
    :bidding(open_round, closes_at) if open_round == round and now < closes_at => closes_at
    :bidding(:first, _) if round is :rescue => fail calls.invalid("That round hasn't opened yet.")
    :draft => fail calls.invalid("That round hasn't opened yet.")
    else => fail calls.invalid("That round has closed, so nothing was changed.")
  }
}

// This is the only way for a query or a mutation to read sealed pledges, whatever the user's role.
pub fn own_sheet(db: State, user: User, auction_id: Str) -> Sheet {
  claim result == Sheet {}
    or (db.seats.row(user.id) is some(seat)
      and db.sheet_row((Text(auction_id), seat.team_id))?.owner == seat.team_id)
  claim if db.seats.row(user.id) is some(seat) {
    identical(result.pledges, db.sealed_by(auction_id, seat.team_id) else Map())
  }

  team_id = db.team_of(user.id) else return Sheet {}
  stored = db.stored_sheet(auction_id, team_id) else return Sheet {}
  stored.read(private_rows.read_as(team_id)) else Sheet {}
}
