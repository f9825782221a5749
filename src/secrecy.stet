// Proves that sealed pledges stay sealed. Each `pub` function asks as any user, replaces or removes
// another team's sheet, asks again, and claims that the reply or refusal is the same. Nothing calls
// them. The user may have any role, so this covers organizers too.
import calls { Edit, Seen }
import server/backend { Staff, Tx, User }
import server/members { Members }
import server/private_rows { Private }
import ../share/stages { Round }
import ../share/volumes { Megabytes }
import ./auctions
import ./board
import ./parts_sheet
import ./people
import ./pledges
import ./rounds
import ./setup
import ./state { Sheet, State }
import ./teams

// A change to what one team has pledged in one auction.
pub data Secret { auction_id: Text, team_id: Text, sheet: Private<Sheet>? }

fn Secret.is_known_to(self, db: State, user: User) -> Bool {
  db.seats.get(user.id) is some(seat) and seat.team_id == @team_id
}

fn Secret.apply(self, edit db: State) {
  match @sheet {
    some(sheet) => db.put_sheet(@auction_id, @team_id, sheet)
    none => db.remove_sheet(@auction_id, @team_id)
  }
}

type Reply<T, E> = answered(T) | refused(E)

fn reply_to<T, E>(call: fn() -> T fails E) -> Reply<T, E> {
  :answered(call() catch refusal { return :refused(refusal) })
}

fn reads_alike<T, E>(db: State, secret: Secret, call: fn(State) -> T fails E) -> ProofOnly<Bool> {
  var other = copy db

  // allow(lost-edit): only the replies are compared.
  secret.apply(edit other)
  (before, after) = (reply_to(() => call(db)), reply_to(() => call(other)))
  proof_only(identical(before, after))
}

// A write also has to leave the same rows for everyone to see.
fn writes_alike<T, E>(
  db: State,
  tx: Tx,
  secret: Secret,
  call: fn(edit State, edit Tx) -> T fails E,
) -> ProofOnly<Bool> {
  var one = copy db, one_tx = copy tx, other = copy db, other_tx = copy tx

  // allow(lost-edit): the two are only compared.
  secret.apply(edit other)

  // allow(lost-edit): the two are only compared.
  before = reply_to(() => call(edit one, edit one_tx))

  // allow(lost-edit): the two are only compared.
  after = reply_to(() => call(edit other, edit other_tx))
  proof_only(identical(before, after) and look_alike(one, other))
}

spec fn look_alike(one: State, other: State) -> Bool {
  identical(one.names, other.names)
    and identical(one.teams, other.teams)
    and identical(one.seats, other.seats)
    and identical(one.taken_off, other.taken_off)
    and identical(one.auctions, other.auctions)
    and identical(one.pastes, other.pastes)
    and identical(one.confirmed, other.confirmed)
    and identical(one.finished, other.finished)
}

// ## Calls that depend on the caller's own pledges, and on no other team's

pub fn wallet_is_blind(db: State, user: User, id: Text, secret: Secret) -> ProofOnly<Bool>
    fails nothing {
  claim result

  if secret.is_known_to(db, user) { return proof_only(true) }
  reads_alike(db, secret, world => pledges.wallet(user, world, id))
}

// So nobody can find a lot's sealed total by trying amounts on it.
pub fn pledging_is_blind(
  edit db: State,
  user: User,
  edit tx: Tx,
  id: Text,
  round: Round,
  lot_number: Int,
  change: Edit<Megabytes>,
  secret: Secret,
) -> ProofOnly<Bool> fails nothing {
  claim result

  if secret.is_known_to(db, user) { return proof_only(true) }
  var other = copy db

  // allow(lost-edit): only the replies are compared.
  secret.apply(edit other)
  before = reply_to(() => pledges.set(user, edit db, edit tx, id, round, lot_number, change))
  after = reply_to(() => pledges.set(user, edit other, edit tx, id, round, lot_number, change))
  proof_only(identical(before, after))
}

// ## Calls that depend on no sealed pledge, even the caller's own

pub fn board_is_blind(db: State, user: User, id: Text, secret: Secret) -> ProofOnly<Bool>
    fails nothing {
  claim result

  reads_alike(db, secret, world => board.of(user, world, id))
}

pub fn list_is_blind(db: State, user: User, secret: Secret) -> ProofOnly<Bool> fails nothing {
  claim result

  reads_alike(db, secret, world => auctions.list(user, world))
}

pub fn roster_is_blind(db: State, accounts: Members, user: User, secret: Secret) -> ProofOnly<Bool>
    fails nothing {
  claim result

  reads_alike(db, secret, world => teams.Roster(world, accounts, user))
}

pub fn setup_is_blind(db: State, staff: Staff, id: Text, secret: Secret) -> ProofOnly<Bool>
    fails nothing {
  claim result

  reads_alike(db, secret, world => setup.current(staff, world, id))
}

pub fn spreadsheet_is_blind(db: State, id: Text, secret: Secret) -> ProofOnly<Bool> fails nothing {
  claim result

  reads_alike(db, secret, world => parts_sheet.download(world, id))
}

pub fn finishing_is_blind(
  db: State,
  tx: Tx,
  user: User,
  id: Text,
  round: Round,
  has_finished: Bool,
  secret: Secret,
) -> ProofOnly<Bool> fails nothing {
  claim result

  writes_alike(
    db,
    tx,
    secret,
    (edit world, edit own_tx) => pledges.set_finished(
      user,
      edit world,
      edit own_tx,
      id,
      round,
      has_finished,
    ),
  )
}

pub fn moving_a_deadline_is_blind(
  db: State,
  tx: Tx,
  staff: Staff,
  id: Text,
  round: Round,
  change: Edit<Moment>,
  secret: Secret,
) -> ProofOnly<Bool> fails nothing {
  claim result

  writes_alike(
    db,
    tx,
    secret,
    (edit world, edit own_tx) => rounds.move_deadline(
      staff,
      edit world,
      edit own_tx,
      id,
      round,
      change,
    ),
  )
}

pub fn seating_is_blind(
  db: State,
  tx: Tx,
  user: User,
  team_id: Text,
  user_id: Text,
  secret: Secret,
) -> ProofOnly<Bool> fails nothing {
  claim result

  writes_alike(db, tx, secret, (edit world, _) => teams.seat(user, edit world, team_id, user_id))
}

pub fn unseating_is_blind(
  db: State,
  tx: Tx,
  user: User,
  team_id: Text,
  user_id: Text,
  secret: Secret,
) -> ProofOnly<Bool> fails nothing {
  claim result

  writes_alike(db, tx, secret, (edit world, _) => teams.unseat(user, edit world, team_id, user_id))
}

pub fn confirming_is_blind(
  db: State,
  tx: Tx,
  user: User,
  id: Text,
  seen: Seen<List<teams.Colleague>>,
  secret: Secret,
) -> ProofOnly<Bool> fails nothing {
  claim result

  writes_alike(
    db,
    tx,
    secret,
    (edit world, edit own_tx) => teams.confirm(user, edit world, edit own_tx, id, seen),
  )
}

pub fn withdrawing_is_blind(
  db: State,
  tx: Tx,
  staff: Staff,
  id: Text,
  secret: Secret,
) -> ProofOnly<Bool> fails nothing {
  claim result

  writes_alike(
    db,
    tx,
    secret,
    (edit world, edit own_tx) => people.withdraw(staff, edit world, edit own_tx, id),
  )
}
