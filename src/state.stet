// What the server saves. rules.stet has the rules that every change has to follow.
part auction_rules
part pledge_rules
part rules
part team_rules
part validity

import server/members
import server/private_rows { Private }
import server/saved_state
import server/store
import ../share/lots
import ../share/rescue_lengths { RescueLength }
import ../share/selectors { Selectors }
import ../share/stages { Round, Stage }
import ../share/volumes { Megabytes }
import ./accounting
import ./ledger { Ledger, Pledges }
import ./lookalikes { read_alike }
import ./roles { Role }

// A form shows the message that follows each `where`.
pub type UserName = Text
  where not it.is_blank() and it.char_count() <= 100, "Enter a name of up to 100 characters."

pub type TeamName = Text
  where not it.is_blank() and it.char_count() <= 40, "Enter a team name of up to 40 characters."

pub type Title = Text
  where not it.is_blank() and it.char_count() <= 60, "Enter a title of up to 60 characters."

pub data Team { name: TeamName }

pub data Seat { team_id: Text }
pub data SeatIndexes { team: store.Index<Text> }

pub SeatIndexes is store.Indexes<Text, Seat> {
  fn add_keys(edit self, _user_id: Text, seat: Seat) { @team.add(seat.team_id) }
}

// Anyone who is signed in may see all of this.
pub data Auction {
  title: Title,
  stage: Stage = :draft,
  storage: Megabytes = 0,
  rescue_length: RescueLength = :day,
  ledger: Ledger = Ledger {},
  selectors: Selectors = [],  // This includes those that take no line, for a copy's sake.

  // This stays none for a rescue round that an earlier release opened, which has no least length.
  rescue_opened_at: Moment? = none,
}
  where ledger.total_credit() <= storage
    // A round's pledges aren't here until it has closed.
    and (stage.step() > 1 or ledger.first.is_empty())
    and (stage.step() > 2 or ledger.rescue.is_empty())

// One team's pledges in the round that's open. `authors` has who last set each, by lot number.
pub data Sheet { pledges: Pledges = Map(), authors: Map<Int, Text> = Map() }

pub data AuctionIndexes { stage: store.Index<Text>, deadline: store.Due }

pub AuctionIndexes is store.Indexes<Text, Auction> {
  fn add_keys(edit self, _id: Text, auction: Auction) {
    :bidding(_, closes_at) = auction.stage else return
    @stage.add("bidding")
    @deadline.add(closes_at)
  }
}

pub type State {
  // By user id. These are shown to everyone, and email addresses aren't.
  pub names: store.Table<Text, UserName> = store.Table(),
  pub teams: store.Table<Text, Team> = store.Table(),  // by id

  // By user id, so nobody is on two teams.
  pub seats: store.Table<Text, Seat, store.InMemory, SeatIndexes> = store.Table(),

  // The team that someone was taken off during a round, by user id. They know its pledges, so they
  // can join no other. This is emptied once no round is open.
  pub taken_off: store.Table<Text, Text> = store.Table(),

  // by id
  pub auctions: store.Table<Text, Auction, store.InMemory, AuctionIndexes> = store.Table(),

  // The lines that each auction's lots were made from, by auction id.
  pub pastes: store.Table<Text, Text> = store.Table(),

  // By auction id and team id. Each is owned by its team, and main.stet says who can look inside.
  // Whether a team has a sheet is secret too, so other modules go through `stored_sheet`.
  sheets: store.Table<(Text, Text), Private<Sheet>> = store.Table(),

  // The team whose list a member has confirmed, by auction id and user id. Only she is shown this.
  pub confirmed: store.Table<(Text, Text), Text> = store.Table(),

  // The round in which a team has said that it's finished, by auction id and team id. Everyone sees
  // this, so it's only set when the team chooses, and never by a pledge.
  pub finished: store.Table<(Text, Text), Round> = store.Table(),
}

pub State is store.Tables

pub fn State.team_of(self, user_id: Str) -> Text? { @seats.get(user_id)?.team_id }
pub fn State.team_name(self, team_id: Str) -> Text { @teams.get(team_id)?.name else "" }

pub fn State.team_size(self, team_id: Str) -> Int {
  claim result >= 0 and (result > 0) == @has_a_member(team_id)

  @seats.count_by(it => it.team, team_id)
}

pub fn State.seat_holders(self, team_id: Str) -> List<Text> {
  @seats.all_with_key(it => it.team, team_id).keys()
}

pub spec fn State.has_a_member(self, team_id: Str) -> Bool {
  any user_id: Text { @seats.row(user_id)?.team_id == team_id }
}

pub fn State.stored_sheet(self, auction_id: Str, team_id: Str) -> Private<Sheet>? {
  @sheets.get((auction_id, team_id))
}

pub fn State.put_sheet(edit self, auction_id: Str, team_id: Str, take sheet: Private<Sheet>) {
  @sheets.put((auction_id, team_id), sheet)
}

pub fn State.remove_sheet(edit self, auction_id: Str, team_id: Str) {
  @sheets.remove((auction_id, team_id))
}

pub spec fn State.sheet_row(self, key: (Text, Text)) -> Private<Sheet>? { @sheets.row(key) }

pub fn State.has_finished(self, auction_id: Str, team_id: Str, stage: Stage) -> Bool {
  stage is :bidding(round, _) and @finished.get((auction_id, team_id)) == round
}

pub fn State.has_confirmed(self, auction_id: Str, user_id: Str, team_id: Str) -> Bool {
  @confirmed.get((auction_id, user_id)) == team_id
}

// Whether any auction has a round open.
pub fn State.is_bidding(self) -> Bool {
  claim result == any id: Text { @auctions.row(id)?.stage is some(:bidding(_, _)) }

  @auctions.count_by(it => it.stage, "bidding") > 0
}

pub const database = saved_state.Database<State>.new()

// Users sign in with an email address that they've shown is theirs. Their session is in a cookie.
pub const store_options: saved_state.Options = saved_state.Options {
  members: members.Options {
    token_transport: :cookie,
    names: :confirmed_emails,
    top_role: Role.admin.rank(),  // So that an admin who leaves can be removed by another.
  },
}
