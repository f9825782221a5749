// Anyone tries to change the teams, confirm and pledge, in any order. Nothing here says which calls
// should succeed. It only follows those that do, and checks after each that no harm has come.
import calls { ExportCall }
import server/scenarios { TestClient }
import ../share/stages { Round }
import ./main { play }
import ./pledges
import ./quarter { Quarter, prepared }
import ./rounds
import ./teams
import ./users { confirming, id_of, invited, seated }

// Ann and Sam start on Red, and Bo on Blue. Green is empty.
const names: [Str] = ["ann", "sam", "bo", "cy", "admin"]
const organizer = 4

type Person = Int where 0 <= it < 5
type Place = Int where 0 <= it < 3

type Move =
  | add(by: Person, whom: Person)
  | staff(team: Place, whom: Person)
  | take_off(by: Person, whom: Person)
  | look(by: Person)
  | confirm_and_pledge(by: Person)
  | close_first_round

type Moves = List<Move> where it.size <= 16

// `list` is her team's members when she last looked, and `confirmation` is the call to confirm it.
data Player {
  client: TestClient,
  id: Text,
  team: Place?,
  last_team: Place?,
  list: List<Int> = [],
  confirmation: ExportCall<()>,
  readers: List<Int> = [],  // Whom she confirmed, or her team added afterwards.
}

data Game { q: Quarter, players: List<Player>, round: Round = :first }

fn Game.new() -> Game {
  q = prepared()
  clients = [copy q.ann, seated(q.admin, "sam", q.red), copy q.bo, invited("cy").0, copy q.admin]
  q.open()
  places: List<Place?> = [0, 0, 1, none, none]
  var game = Game {
    q,
    players: List.filled_by(names.size, i => Player {
      client: clients[i],
      id: id_of(q.admin, names[i]),
      team: places[i],
      last_team: places[i],
      confirmation: confirming(clients[i], q.id),
    }),
  }

  for person in 0..names.size { game.look(person) }
  game
}

fn Game.team_id(self, place: Place) -> Text { [copy @q.red, copy @q.blue, copy @q.green][place] }

fn Game.succeeds<T: Owned>(self, by: Person, call: ExportCall<T>) -> Bool {
  status = @players[by].client.post_call(call).status()
  expect status < 500
  status < 300
}

fn Game.look(edit self, by: Person) {
  team = @players[by].team else return
  @players[by].list = List.filled_by(names.size, i => i).filter(i => @players[i].team == team)
  @players[by].confirmation = confirming(@players[by].client, @q.id)
}

fn Game.seat(edit self, by: Person, team: Place, whom: Person) {
  if not @succeeds(by, Server.teams.seat(@team_id(team), @players[whom].id)) { return }

  // Nobody is on two teams in one round.
  expect (@players[whom].last_team else team) == team
  if @players[by].team == team {
    for edit player in @players {
      if player.last_team == team and not player.readers.is_empty() { player.readers.push(whom) }
    }
  }

  @players[whom].team = team
  @players[whom].last_team = team
}

fn Game.make(edit self, move: Move) {
  match move {
    :add(by, whom) => @seat(by, @players[by].team else 0, whom)
    :staff(team, whom) => @seat(organizer, team, whom)
    :take_off(by, whom) => {
      team_id = @team_id(@players[whom].team else 0)
      if @succeeds(by, Server.teams.unseat(team_id, @players[whom].id)) {
        @players[whom].team = none
      }
    }
    :look(by) => @look(by)
    :confirm_and_pledge(by) => {
      if @succeeds(by, @players[by].confirmation) { @players[by].readers = @players[by].list }
      _ = @succeeds(by, @q.pledge(@round, by % 4 + 1, 10))
    }
    :close_first_round => {
      _ = @succeeds(organizer, Server.rounds.close(@q.id, :first))
      @round = :rescue
    }
  }
}

fn Game.check_who_reads(self) {
  for reader, player in @players {
    wallet = player.client.send(Server.pledges.wallet(@q.id))
    for pledge in wallet?.pledges else [] {
      author = names.find(pledge.author.lower_ascii()) else panic("a player made it")
      expect @players[author].readers.has(reader)
    }

    // A team that anyone has been on keeps a member, so one that has sealed pledges does.
    expect player.last_team is none or @players.any(other => other.team == player.last_team)
  }
}

test "a pledge is seen only by those its maker confirmed, or whom her team added afterwards" (
  moves: Moves,
) with scenarios {
  set_time_limit(3m)
  play(() => {
    var game = Game()
    for move in moves {
      game.make(move)
      game.check_who_reads()
    }
  })
}
