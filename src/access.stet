// Who may see and do what. Queries and mutations ask these functions, and don't test the user
// themselves. An export that takes `Staff` is for organizers alone.
import calls
import server/backend { User }
import ./roles { Role }
import ./state { Auction, State }

pub fn is_organizer(user: User) -> Bool { user.role >= Role.organizer.rank() }

// ## Teams

// Returns why `user` may not add someone to this team, or none if they may.
pub fn seating_refusal(db: State, user: User, team_id: Str) -> Str? {
  if db.team_of(user.id) == team_id { return none }
  if not is_organizer(user) {
    return "Only an organizer or one of the team's members can add someone to it."
  }

  // An empty team has no pledges to give away, and nobody else to add its first member.
  if db.is_bidding() and db.team_size(team_id) > 0 {
    return "While a round is open, only the team's own members can add someone to it."
  }

  none
}

pub fn check_may_seat(db: State, user: User, team_id: Str) {
  if seating_refusal(db, user, team_id) is some(reason) { fail calls.forbidden(reason) }
}

// ## Auctions

// Anyone who is signed in may read an auction, since it holds no sealed pledges.
pub fn auction(db: State, id: Str) -> Auction {
  db.auctions.get(id)
    else fail calls.not_found("There's no such auction. It may have been deleted.")
}

pub fn draft(db: State, id: Str) -> Auction {
  found = auction(db, id)
  if found.stage is not :draft {
    fail calls.invalid("Bidding has opened, so this auction can no longer be changed.")
  }

  found
}
