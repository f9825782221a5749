// The auctions that scenes use, and the calls that they make on them.
import calls { Edit, ExportCall, Seen }
import time
import server/scenarios { TestClient }
import ../share/example_selectors { paste_to_select, selectors_of, usual_selectors }
import ../share/rescue_lengths { RescueLength }
import ../share/selectors { Selectors }
import ../share/stages { Round, Stage }
import ../share/volumes { Megabytes }
import ./auctions
import ./board { Board }
import ./head_starts
import ./ledger { Credit }
import ./pledges { Wallet }
import ./rounds
import ./setup { Division, Source }
import ./teams
import ./users { confirming, id_of, invited, seated, signed_in }

pub data Quarter {
  id: Text,
  red: Text,
  blue: Text,
  green: Text,
  admin: TestClient,
  ann: TestClient,
  bo: TestClient,
}

// How many milliseconds a caller in a race sets off after the start. Drawing these also gets a race
// run in some 200 orders, where a scene with no parameters gets under ten.
pub type Lag = Int where 0 <= it <= 3

// `amounts` has the credit of Red, Blue and Green.
pub fn prepared_with(paste: Str, amounts: [Megabytes], chosen: [(Str, Str)] = []) -> Quarter {
  admin = signed_in("admin")
  team_ids = ["Red", "Blue", "Green"].map(name => admin.send(Server.teams.add(name)))
  [red, blue, green] = team_ids else panic("three were added")
  id = admin.send(Server.auctions.create("Q1"))
  _ = admin.send(saving(admin, id, paste, chosen))

  credits = List.filled_by(3, place => Credit { team_id: team_ids[place], amount: amounts[place] })
  undivided = admin.send(Server.setup.current(id)).division
  _ = admin.send(Server.setup.save_division(id, Edit.of(undivided, Division {
    storage: 1000,
    credits,
  })))

  (ann, bo) = (seated(admin, "ann", red), seated(admin, "bo", blue))
  Quarter { id, red, blue, green, admin, ann, bo }
}

// The call that replaces whatever lines and selectors the auction has now.
pub fn saving(
  organizer: TestClient,
  id: Str,
  paste: Str,
  chosen: [(Str, Str)] = [],
) -> ExportCall<Source> {
  was = organizer.send(Server.setup.current(id)).source
  Server.setup.save_lots(id, Edit.of(was, Source {
    paste,
    selectors: Selectors(selectors_of(chosen)),
  }))
}

// Opens the first round, and then each of `members` confirms her team's list. The rescue round will
// last for an hour.
pub fn Quarter.open(self, members: [TestClient] = [], length: Duration = 2h) {
  @admin.send(@opening(Clock.now() + length))
  @confirm(members)
}

// The call that opens it on the setup as it is now.
pub fn Quarter.opening(self, closes_at: Moment, rescue: RescueLength = :hour) -> ExportCall<()> {
  Server.rounds.open(@id, Seen.of(@admin.send(Server.setup.current(@id))), closes_at, rescue)
}

pub fn Quarter.confirm(self, members: [TestClient]) {
  for member in members { member.send(confirming(member, @id)) }
}

pub fn Quarter.finish_rescue(self, members: [TestClient]) {
  for member in members { member.send(Server.pledges.set_finished(@id, :rescue, true)) }
}

pub fn Quarter.close(self, round: Round) { @admin.send(Server.rounds.close(@id, round)) }

// A copy of it, for the next quarter.
pub fn Quarter.repeated(self) -> Quarter {
  Quarter { ..self, id: @admin.send(Server.head_starts.repeat(@id, "Q2")) }
}

pub fn Quarter.address(self) -> Text { "/auctions/{@id}" }

// The call for a lot on which the caller's team has pledged `was` so far in this round.
pub fn Quarter.pledge(
  self,
  round: Round,
  lot_number: Int,
  amount: Int,
  was: Int = 0,
) -> ExportCall<Megabytes> {
  Server.pledges.set(@id, round, lot_number, Edit.of(Megabytes(was), Megabytes(amount)))
}

pub fn Quarter.board(self) -> Board { @bo.send(Server.board.of(@id)) }
pub fn Quarter.stage(self) -> Stage { @board().summary.stage }
pub fn Quarter.volumes(self) -> List<Int> { @board().standings.map(it => Int(it.lot.volume)) }

pub fn Quarter.wallet(self, member: TestClient) -> Wallet {
  member.send(Server.pledges.wallet(@id)) else panic("they have no credit")
}

// ## The usual quarter
//
//     Lot 1  health check  600 MB      Red    500 MB of credit  Ann
//     Lot 2  cache miss    300 MB      Blue   300 MB            Bo
//     Lot 3  card declined 200 MB      Green  100 MB            nobody
//     Lot 4  webhook sent  100 MB      and 100 MB of the storage isn't given out

const lines = """
  # Web
  600 MB health check 1
  300 MB cache miss 2
  # Payments
  150 MB card 3 declined
  50 MB card 4 declined
  100 MB webhook 5 sent
  """

pub fn prepared() -> Quarter { prepared_with(lines, [500, 300, 100]) }

pub fn opened() -> Quarter {
  q = prepared()
  q.open([copy q.ann, copy q.bo])
  q
}

// Lot 2 is kept with an excess, lot 3 is rescued with one, lot 1 fails and lot 4 gets no pledges.
pub fn settled() -> Quarter {
  q = opened()
  for (lot_number, amount) in [(2, 300), (3, 40), (1, 110)] {
    _ = q.ann.send(q.pledge(:first, lot_number, amount))
  }

  for (lot_number, amount) in [(2, 100), (3, 110)] {
    _ = q.bo.send(q.pledge(:first, lot_number, amount))
  }

  q.close(:first)
  _ = (q.ann.send(q.pledge(:rescue, 3, 100)), q.bo.send(q.pledge(:rescue, 1, 15)))
  q.finish_rescue([copy q.ann, copy q.bo])
  q.close(:rescue)
  q
}

// ## With Sam, a teammate whom Ann may not know
//
//     Lot 1  alpha  200 MB      Red    150 MB of credit  Ann, and Sam at elsewhere.example
//     Lot 2  beta   100 MB      Blue   150 MB            Bo
//                               Green  none              nobody
//     Cy and the organizer have no team.

pub data People { sam: TestClient, cy: TestClient, ann_id: Text, sam_id: Text, cy_id: Text }

// Nobody has confirmed a list. The first round closes at 10:00, and the rescue round lasts for a
// day.
pub fn opened_with_sam() -> (Quarter, People) {
  q = prepared_with("200 MB alpha\n100 MB beta", [150, 150, 0])
  ((sam, sam_id), (cy, cy_id)) = (invited("sam", domain: "elsewhere.example"), invited("cy"))
  q.admin.send(Server.teams.seat(q.red, sam_id))
  q.admin.send(q.opening(today_at("10:00"), rescue: :day))
  (q, People { sam, cy, ann_id: id_of(q.admin, "ann"), sam_id, cy_id })
}

pub fn today_at(clock: Str) -> Moment {
  time.parse("2027-03-01T{clock}:00Z") else panic("that isn't a time")
}

// ## With Cy, a third bidder, and larger lots
//
//     Lot 1  health check  900 MB      Red    500 MB of credit  Ann
//     Lot 2  cache miss    600 MB      Blue   300 MB            Bo
//     Lot 3  card declined 300 MB      Green  100 MB            Cy
//     Lot 4  webhook sent  100 MB      and 100 MB of the storage isn't given out

// Returns Cy too.
pub fn prepared_with_cy(lot_1: Int = 900, lot_2: Int = 600) -> (Quarter, TestClient) {
  paste = """
    {lot_1} MB health check 1
    {lot_2} MB cache miss 2
    300 MB card 3 declined
    100 MB webhook 4 sent
    """
  q = prepared_with(paste, [500, 300, 100])
  cy = seated(q.admin, "cy", q.green)
  (q, cy)
}

pub fn opened_with_cy(lot_1: Int = 900, lot_2: Int = 600) -> (Quarter, TestClient) {
  (q, cy) = prepared_with_cy(lot_1: lot_1, lot_2: lot_2)
  q.open([copy q.ann, copy q.bo, copy cy])
  (q, cy)
}

// These keep lot 3, for which Red pays 225 MB and Blue 75 MB, and leave 240 MB standing on lot 2.
pub fn seal_usual_pledges(q: Quarter) {
  _ = (q.ann.send(q.pledge(:first, 3, 300)), q.ann.send(q.pledge(:first, 2, 140)))
  _ = (q.bo.send(q.pledge(:first, 3, 100)), q.bo.send(q.pledge(:first, 2, 100)))
}

// ## With selectors
//
//     Lot 1  GET /pay       12,000 MB      Red    100 MB of credit  Ann
//     Lot 2  GET /cart         900 MB      Blue   100 MB            Bo
//     Lot 3  Server errors      45 MB      Green  none              nobody
//     Lot 4  Cron              110 MB

pub fn prepared_with_selectors() -> Quarter {
  prepared_with(paste_to_select, [100, 100, 0], usual_selectors)
}

// Server errors is kept, and Red has 50 MB standing on Cron. The round closes in an hour.
pub fn rescuing_with_selectors() -> Quarter {
  q = prepared_with_selectors()
  q.open([copy q.ann, copy q.bo], length: 1h)
  _ = (q.ann.send(q.pledge(:first, 3, 30)), q.ann.send(q.pledge(:first, 4, 50)))
  _ = q.bo.send(q.pledge(:first, 3, 60))
  q.close(:first)
  q
}

// Its lots are the selector Marks, of 100 MB, and ping. Red has 200 MB of credit and Blue 100 MB,
// and they pledge 150 MB and 50 MB on Marks.
pub fn opened_with_marks() -> Quarter {
  q = prepared_with("100 MB -- mark 1\n50 MB ping", [200, 100, 0], [("Marks", "-- *")])
  q.open([copy q.ann, copy q.bo], length: 1h)
  _ = (q.ann.send(q.pledge(:first, 1, 150)), q.bo.send(q.pledge(:first, 1, 50)))
  q
}
