// Proves that sealed pledges stay sealed. Each function asks as any user, replaces or removes
// another team's sheet, asks again, and claims that the reply or refusal is the same. Nothing calls
// them. The user may have any role, so this covers organizers too.
import calls { Edit }
import server/backend { Tx, User }
import server/private_rows { Private }
import ../share/volumes { Megabytes }
import ./auctions
import ./board
import ./pledges
import ./state { Round, Sheet, State }

// A change to what one team has pledged in one auction.
pub data Secret { auction_id: Text, team_id: Text, sheet: Private<Sheet>? }

fn Secret.is_known_to(self, db: State, user: User) -> Bool {
  db.seats.get(user.id) is some(seat) and seat.team_id == @team_id
}

fn Secret.apply(self, edit db: State) {
  match @sheet {
    some(sheet) => db.put_sheet(@auction_id, @team_id, sheet)
    none => db.remove_sheet(@auction_id, @team_id)
  }
}

type Reply<T, E> = answered(T) | refused(E)

fn reply_to<T, E>(call: fn() -> T fails E) -> Reply<T, E> {
  :answered(call() catch refusal { return :refused(refusal) })
}

pub fn board_is_blind(edit db: State, user: User, id: Text, secret: Secret) -> ProofOnly<Bool>
    fails nothing {
  claim result

  before = reply_to(() => board.of(user, db, id))
  secret.apply(edit db)
  after = reply_to(() => board.of(user, db, id))
  proof_only(identical(before, after))
}

pub fn list_is_blind(edit db: State, user: User, secret: Secret) -> ProofOnly<Bool> fails nothing {
  claim result

  before = reply_to(() => auctions.list(user, db))
  secret.apply(edit db)
  after = reply_to(() => auctions.list(user, db))
  proof_only(identical(before, after))
}

pub fn wallet_is_blind(edit db: State, user: User, id: Text, secret: Secret) -> ProofOnly<Bool>
    fails nothing {
  claim result

  if secret.is_known_to(db, user) { return proof_only(true) }
  before = reply_to(() => pledges.wallet(user, db, id))
  secret.apply(edit db)
  after = reply_to(() => pledges.wallet(user, db, id))
  proof_only(identical(before, after))
}

// So nobody can find a lot's sealed total by trying amounts on it.
pub fn pledging_is_blind(
  edit db: State,
  user: User,
  edit tx: Tx,
  id: Text,
  round: Round,
  lot_number: Int,
  change: Edit<Megabytes>,
  secret: Secret,
) -> ProofOnly<Bool> fails nothing {
  claim result

  if secret.is_known_to(db, user) { return proof_only(true) }
  var other = copy db

  // allow(lost-edit): only the replies are compared.
  secret.apply(edit other)
  before = reply_to(() => pledges.set(user, edit db, edit tx, id, round, lot_number, change))
  after = reply_to(() => pledges.set(user, edit other, edit tx, id, round, lot_number, change))
  proof_only(identical(before, after))
}
