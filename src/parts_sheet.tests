import server/scenarios { anonymous }
import ./main { play }
import ./quarter { opened, settled }

with scenarios

test "anyone who is signed in can download a settled auction's parts" {
  play(() => {
    q = settled()
    reply = q.bo.get("{q.address()}/parts.csv")
    expect reply.body.replace("\"", "").lines()[1..] == [
      "1,remove,Web,health check <*>,600,health check 1",
      "2,keep,Web,cache miss <*>,300,cache miss 2",
      "3,keep,Payments,card <*> declined,200,card 3 declined",
      "4,remove,Payments,webhook <*> sent,100,webhook 5 sent",
    ]
    expect anonymous().get("{q.address()}/parts.csv").status() == 401
  })
}

test "there's no parts list while a round is open" {
  play(() => {
    q = opened()
    expect q.admin.get("{q.address()}/parts.csv").status() == 404
  })
}
