// These tests break each of the store's rules on purpose. The mutations never do, so nothing else
// would notice if a rule were weakened or removed.
import ../share/example_selectors { selectors_of }
import ./ledger { Credit, lot_of, pledges_of }

// Olga is an organizer, and everyone else is a member.
fn is_allowed(before: State, user_id: Str, make_edit: fn(edit State)) -> Bool {
  role = if user_id == "olga" { Role.organizer } else { Role.member }
  var after = copy before, tx = saved_state.fake_tx(user_id, Moment.epoch(), role.rank())
  make_edit(edit after)
  saved_state.run_rules(before, after, edit tx)
  tx.broken_rule is none
}

test "only an organizer can set someone else's name" {
  expect is_allowed(State {}, each("ann", "olga"), db => db.names.put("ann", "Ann"))
  expect not is_allowed(State {}, "bo", db => db.names.put("ann", "Ann"))
}

test "only an organizer can change the teams" {
  expect is_allowed(State {}, "olga", db => db.teams.put("red", Team { name: "Red" }))
  expect not is_allowed(State {}, "ann", db => db.teams.put("red", Team { name: "Red" }))
}

// Ann is on Red, and Bo is on Blue.
fn two_teams() -> State {
  var db = State {}
  for (user_id, team_id) in [("ann", "red"), ("bo", "blue")] {
    db.names.put(user_id, "Someone")
    db.teams.put(team_id, Team { name: "A team" })
    db.seats.put(user_id, Seat { team_id })
  }

  db
}

test "no two people or teams have the same name, unless they had it already" {
  (person, team) = each(("someone", "Green"), ("Cy", "a  team"), ("Cy", "Green"))
  expect is_allowed(two_teams(), "olga", db => {
    db.names.put("cy", UserName(person))
    db.teams.put("green", Team { name: TeamName(team) })
  }) == (person == "Cy" and team == "Green")
}

test "only an organizer or a teammate can put someone on a team" {
  on_red = Seat { team_id: "red" }
  expect is_allowed(two_teams(), each("olga", "ann"), db => db.seats.put("cy", on_red))
  expect not is_allowed(two_teams(), each("bo", "cy"), db => db.seats.put("cy", on_red))
  expect not is_allowed(two_teams(), "ann", db => db.seats.put("bo", on_red))
  expect not is_allowed(two_teams(), each("ann", "cy"), db => db.seats.remove("bo"))
}

test "only an organizer can add an auction" {
  expect is_allowed(State {}, "olga", db => db.auctions.put("q1", Auction { title: "Q1" }))
  expect not is_allowed(State {}, "ann", db => db.auctions.put("q1", Auction { title: "Q1" }))
}

// Lot 1 is 100 MB and lot 2 is 80 MB. Each team has 60 MB of credit, and Ann has confirmed Red's
// list.
fn at_stage(stage: Stage) -> State {
  credits = ["red", "blue"].map(team_id => Credit { team_id, amount: 60 })
  book = Ledger { lots: [lot_of(1, 100), lot_of(2, 80)], credits }
  var db = two_teams()
  db.auctions.put("q1", Auction { title: "Q1", stage, storage: 200, ledger: book })
  db.confirmed.put(("q1", "ann"), "red")
  db
}

// Every change here is made at the epoch.
fn open_round(round: Round) -> Stage { :bidding(round, Moment.epoch() + 1h) }

fn edit_auction(edit db: State, make_edit: fn(edit Auction)) {
  _ = db.auctions.update("q1", auction => make_edit(edit auction))
}

test "during a round, an organizer can only give an empty team its first member" {
  (during, on_red) = (at_stage(open_round(each(:first, :rescue))), Seat { team_id: "red" })
  expect is_allowed(at_stage(:draft), "olga", db => db.seats.put("bo", on_red))
  expect is_allowed(during, "ann", db => db.seats.put("cy", on_red))
  expect is_allowed(during, "olga", db => db.seats.put("cy", Seat { team_id: "empty" }))
  expect not is_allowed(during, "olga", db => db.seats.put("olga", on_red))
  expect not is_allowed(during, "olga", db => db.seats.put("bo", Seat { team_id: "empty" }))
  expect not is_allowed(during, "olga", db => db.seats.remove("ann"))
}

fn with_cy_on_red(stage: Stage) -> State {
  var db = at_stage(stage)
  db.names.put("cy", "Cy")
  db.seats.put("cy", Seat { team_id: "red" })
  db
}

fn take_off_red(edit db: State, user_id: Str) {
  db.seats.remove(user_id)
  db.taken_off.put(user_id, "red")
}

test "during a round, only a teammate who stays can take someone off" {
  (before, user_id) = (with_cy_on_red(open_round(:first)), each("ann", "cy", "bo", "olga"))
  expect is_allowed(before, user_id, db => take_off_red(edit db, "cy")) == (user_id == "ann")
  expect not is_allowed(before, user_id, db => {
    for id in ["ann", "cy"] { take_off_red(edit db, id) }
  })
}

test "nobody is on two teams in one round" {
  var before = with_cy_on_red(open_round(each(:first, :rescue)))
  expect not is_allowed(before, "ann", db => db.seats.remove("cy"))

  take_off_red(edit before, "cy")
  expect is_allowed(before, "ann", db => db.seats.put("cy", Seat { team_id: "red" }))
  expect not is_allowed(before, "bo", db => db.seats.put("cy", Seat { team_id: "blue" }))
  expect not is_allowed(before, "olga", db => db.seats.put("cy", Seat { team_id: "empty" }))
  expect not is_allowed(before, "olga", db => db.taken_off.remove("cy"))
  expect not is_allowed(before, "olga", db => db.taken_off.put("cy", "blue"))
}

test "anyone can join any team once no round is open" {
  var before = with_cy_on_red(open_round(:rescue))
  take_off_red(edit before, "cy")
  is_freed = each(false, true)
  expect is_allowed(before, "olga", db => {
    edit_auction(edit db, it => { it.stage = :settled(Moment.epoch()) })
    if is_freed { db.taken_off.clear() }
  }) == is_freed
}

test "bidding opens on the lots that its lines make" {
  paste = each("5 MB ping", "6 MB ping", "5 MB ping\nno volume")
  expect is_allowed(at_stage(:draft), "olga", db => {
    db.pastes.put("q1", paste)
    edit_auction(edit db, it => {
      it.ledger.lots = lots.read("5 MB ping").lots
      it.stage = open_round(:first)
    })
  }) == (paste == "5 MB ping")
}

fn select_all(edit auction: Auction) { auction.selectors = Selectors(selectors_of([("All", "*")])) }

test "bidding doesn't open on lots that were made without its selectors" {
  is_selected = each(false, true)
  expect is_allowed(at_stage(:draft), "olga", db => {
    db.pastes.put("q1", "5 MB ping")
    edit_auction(edit db, it => {
      select_all(edit it)
      it.ledger.lots = lots.read("5 MB ping", if is_selected { it.selectors } else { [] }).lots
      it.stage = open_round(:first)
    })
  }) == is_selected
}

test "only an organizer changes the selectors, and only before bidding opens" {
  stage = each(Stage.draft, open_round(:first), open_round(:rescue), :settled(Moment.epoch()))
  user_id = each("olga", "ann")
  expect is_allowed(
    at_stage(stage),
    user_id,
    db => edit_auction(edit db, it => select_all(edit it)),
  ) == (stage is :draft and user_id == "olga")
}

test "once bidding opens, the lots and the credit never change" {
  stage = each(Stage.draft, open_round(:first), :settled(Moment.epoch()))
  (before, is_draft) = (at_stage(stage), stage is :draft)
  expect is_allowed(before, "olga", db => db.auctions.remove("q1")) == is_draft
  expect is_allowed(before, "olga", db => edit_auction(edit db, it => {
    it.ledger.lots[0].volume = 1
  })) == is_draft

  expect is_allowed(before, "olga", db => edit_auction(edit db, it => {
    it.ledger.credits[0].amount = 1
  })) == is_draft

  expect is_allowed(before, "olga", db => edit_auction(edit db, it => { it.storage = 300 }))
    == is_draft
}

fn force_pledges(edit db: State, team_id: Str, amounts: [(Int, Megabytes)]) {
  db.sheets.put(("q1", team_id), Private(team_id, Sheet { pledges: pledges_of(amounts) }))
}

test "only a team's members change its pledges" {
  var before = at_stage(open_round(:first))
  force_pledges(edit before, "red", [(1, 10)])
  for outsider in ["bo", "olga"] { before.confirmed.put(("q1", outsider), "red") }
  expect is_allowed(before, "ann", db => force_pledges(edit db, "red", [(1, 20)]))
  expect not is_allowed(before, each("bo", "olga"), db => force_pledges(edit db, "red", [(1, 20)]))
  expect not is_allowed(before, each("bo", "olga"), db => db.sheets.remove(("q1", "red")))
}

test "during a round, a seat doesn't go just because its holder's name does" {
  stage = each(Stage.draft, open_round(:first))
  var tx = saved_state.fake_tx("olga", Moment.epoch(), Role.organizer.rank())
  account = members.add_account(edit tx, "cy@example.com", members.no_password(), database)
  var before = at_stage(stage)
  before.seats.put(account.id, Seat { team_id: "red" })

  var after = copy before
  after.seats.remove(account.id)
  saved_state.run_rules(before, after, edit tx)
  expect (tx.broken_rule is none) == (stage is :draft)
}

test "a team that has sealed pledges isn't left empty, even by an account that's gone" {
  team_id = each("red", "blue")
  var before = at_stage(open_round(:first))
  force_pledges(edit before, team_id, [(1, 10)])
  expect is_allowed(before, "olga", db => {
    db.names.remove("ann")
    db.seats.remove("ann")
  }) == (team_id == "blue")
}

test "an organizer can't give an empty team its first member if it has sealed pledges" {
  var before = with_sealed(open_round(:first), 10)
  before.seats.remove("ann")
  before.confirmed.clear()
  expect not is_allowed(before, "olga", db => db.seats.put("olga", Seat { team_id: "red" }))
}

test "an organizer can't give an empty team its first member if its list has been confirmed" {
  stage = each(open_round(:first), :settled(Moment.epoch()))
  var before = at_stage(stage)
  before.seats.remove("ann")
  expect is_allowed(before, "olga", db => db.seats.put("olga", Seat { team_id: "red" }))
    == (stage is :settled(_))
}

test "a member pledges only once she has confirmed her team's list for that auction" {
  var before = with_cy_on_red(open_round(each(:first, :rescue)))
  (id, team_id) = each(("q1", "red"), ("q0", "red"), ("q1", "blue"))
  before.confirmed.put((id, "cy"), team_id)
  expect is_allowed(before, "cy", db => force_pledges(edit db, "red", [(1, 20)]))
    == (id == "q1" and team_id == "red")
}

test "a member confirms only for herself, once bidding has opened, and that lasts" {
  stage = each(Stage.draft, open_round(:first))
  (user_id, team_id) = (each("cy", "ann", "olga"), each("red", "blue"))
  before = with_cy_on_red(stage)
  expect is_allowed(before, user_id, db => db.confirmed.put(("q1", "cy"), team_id))
    == (user_id == "cy" and team_id == "red" and stage is not :draft)
  expect not is_allowed(before, user_id, db => db.confirmed.remove(("q1", "ann")))
}

test "pledges are only made before the deadline" {
  stage = each(Stage.draft, :bidding(:first, Moment.epoch()), :settled(Moment.epoch()))
  expect not is_allowed(at_stage(stage), "ann", db => force_pledges(edit db, "red", [(1, 20)]))
}

test "a pledge changes nothing that others can see" {
  is_pledging = each(false, true)
  expect is_allowed(at_stage(open_round(:first)), "ann", db => {
    if is_pledging { force_pledges(edit db, "red", [(1, 20)]) }
    if each(false, true) {
      db.finished.put(("q1", "red"), :first)
    } else {
      db.names.put("ann", "20")
    }
  }) == not is_pledging
}

test "a team never commits more than it holds" {
  before = at_stage(open_round(:first))
  expect is_allowed(before, "ann", db => force_pledges(edit db, "red", [(1, 30), (2, 30)]))
  expect not is_allowed(before, "ann", db => force_pledges(edit db, "red", [(1, 30), (2, 31)]))
}

test "a rescue pledge on a kept lot isn't saved, even if the team can afford it" {
  var before = at_stage(open_round(:rescue))
  edit_auction(edit before, it => {
    it.storage = 300
    it.ledger.lots = [lot_of(1, 200), lot_of(2, 100)]
    for edit credit in it.ledger.credits { credit.amount = 150 }
    for team_id in ["red", "blue"] { it.ledger.first[team_id] = pledges_of([(2, 60)]) }
  })

  lot_number = each(1, 2)
  expect is_allowed(before, "ann", db => force_pledges(edit db, "red", [(lot_number, 60)]))
    == (lot_number == 1)
}

// Ends the first round with this as Red's only pledge, whatever was sealed.
fn force_close(edit db: State, amount: Megabytes) {
  var auction = db.auctions.get("q1") else panic("it's there")
  auction.stage = open_round(:rescue)
  auction.rescue_opened_at = Moment.epoch()
  auction.ledger.first["red"] = pledges_of([(1, amount)])
  db.auctions.put("q1", auction)
  db.sheets.remove(("q1", "red"))
}

fn with_sealed(stage: Stage, amount: Megabytes) -> State {
  var db = at_stage(stage)
  force_pledges(edit db, "red", [(1, amount)])
  db
}

test "only an organizer or the deadline closes a round" {
  (early, overdue) =
    (with_sealed(open_round(:first), 10), with_sealed(:bidding(:first, Moment.epoch()), 10))
  expect is_allowed(early, "olga", db => force_close(edit db, 10))
  expect is_allowed(overdue, "", db => force_close(edit db, 10))
  expect not is_allowed(early, each("", "ann"), db => force_close(edit db, 10))
  expect not is_allowed(overdue, "ann", db => edit_auction(edit db, it => {
    it.stage = open_round(:first)
  }))
}

test "a short lot gets a rescue round" {
  round = each(Round.first, :rescue)
  expect is_allowed(at_stage(open_round(round)), "olga", db => edit_auction(edit db, it => {
    it.stage = :settled(Moment.epoch())
  })) == (round is :rescue)
}

fn in_rescue_since(opened_at: Moment?) -> State {
  var db = at_stage(open_round(:rescue))
  edit_auction(edit db, it => { it.rescue_opened_at = opened_at })
  db
}

test "a rescue round lasts an hour, unless every team with credit and a member has finished" {
  (age, blue_said, is_blue_empty) =
    (each(0s, 1h - 1ms, 1h), each(Round.first, :rescue), each(false, true))
  var before = in_rescue_since(Moment.epoch() - age)
  before.finished.put(("q1", "red"), :rescue)
  before.finished.put(("q1", "blue"), blue_said)
  if is_blue_empty { before.seats.remove("bo") }
  expect is_allowed(before, "olga", db => edit_auction(edit db, it => {
    it.stage = :settled(Moment.epoch())
  })) == (age == 1h or blue_said is :rescue or is_blue_empty)
}

test "a rescue round's deadline is an hour or more after it opened, if that's known" {
  (opened_at, length) = (each(none, some(Moment.epoch())), each(1h - 1ms, 1h))
  expect is_allowed(in_rescue_since(opened_at), "olga", db => edit_auction(edit db, it => {
    it.stage = :bidding(:rescue, Moment.epoch() + length)
  })) == (opened_at is none or length == 1h)
}

test "when a rescue round opened can't be left out or put back" {
  claimed = each(none, some(Moment.epoch() - 1h))
  expect not is_allowed(in_rescue_since(Moment.epoch()), "olga", db => edit_auction(edit db, it => {
    it.rescue_opened_at = claimed
  }))

  expect not is_allowed(with_sealed(open_round(:first), 10), "olga", db => {
    force_close(edit db, 10)
    edit_auction(edit db, it => { it.rescue_opened_at = claimed })
  })
}

test "a round closes on just the pledges that were sealed" {
  before = with_sealed(open_round(:first), 10)
  expect not is_allowed(before, "olga", db => force_close(edit db, 11))
  expect not is_allowed(before, "olga", db => {
    force_close(edit db, 10)
    force_pledges(edit db, "red", [(1, 10)])
  })
}

test "a round doesn't close with a team's pledges dropped, made up or left behind" {
  before = with_sealed(open_round(:first), 10)
  expect not is_allowed(before, "olga", db => {
    force_close(edit db, 10)
    edit_auction(edit db, it => { it.ledger.first = Map() })
  })

  expect not is_allowed(before, "olga", db => {
    force_close(edit db, 10)
    edit_auction(edit db, it => { it.ledger.first["blue"] = pledges_of([(1, 5)]) })
  })

  expect not is_allowed(before, "olga", db => edit_auction(edit db, it => {
    it.stage = open_round(:rescue)
    it.rescue_opened_at = Moment.epoch()
    it.ledger.first["red"] = pledges_of([(1, 10)])
  }))
}

// Whether these rows are valid, however they came to be saved.
fn is_sound(db: State) -> Bool {
  is_allowed(db, "olga", _ => {})
}

test "pledges are only sealed in an open round, by a team that has credit in it" {
  stage = each(Stage.draft, open_round(:first), open_round(:rescue), :settled(Moment.epoch()))
  expect is_sound(with_sealed(stage, 10)) == (stage is :bidding(_, _))

  var db = with_sealed(open_round(:first), 10)
  edit_auction(edit db, it => { _ = it.ledger.credits.remove(0) })
  expect not is_sound(db)
}

test "no team is charged more than its credit" {
  expect not is_allowed(with_sealed(open_round(:first), 61), "olga", db => force_close(edit db, 61))
}

test "a release doesn't start on sealed pledges that a team can't afford" {
  amount = each(60, 61)
  expect with_sealed(open_round(:first), amount).books_are_sound() == (amount == 60)
}

test "a team isn't given credit twice in one auction" {
  team_id = each("red", "blue")
  credits: List<Credit> = [Credit { team_id: "red", amount: 5 }, Credit { team_id, amount: 5 }]
  auction = Auction { title: "Q1", storage: 10, ledger: Ledger { credits } }
  expect is_allowed(two_teams(), "olga", db => db.auctions.put("q1", auction))
    == (team_id == "blue")
}

test "a closed round never reopens, and its pledges never change" {
  (rescue, settled) = (at_stage(open_round(:rescue)), at_stage(:settled(Moment.epoch())))
  expect not is_allowed(rescue, "olga", db => edit_auction(edit db, it => {
    it.stage = open_round(:first)
  }))

  expect not is_allowed(settled, "olga", db => edit_auction(edit db, it => {
    it.stage = open_round(:rescue)
  }))

  expect not is_allowed(each(rescue, settled), "olga", db => edit_auction(edit db, it => {
    it.ledger.first["red"] = pledges_of([(1, 5)])
  }))
}

test "only a team's members say that it has finished" {
  (before, user_id) = (at_stage(open_round(:first)), each("ann", "bo", "olga"))
  expect is_allowed(before, user_id, db => db.finished.put(("q1", "red"), :first))
    == (user_id == "ann")
}
