import csv
import server/scenarios { anonymous, wait }
import ../share/example_selectors { paste_to_select, usual_selectors }
import ./main { play }
import ./quarter {
  Quarter, opened, opened_with_marks, prepared_with, rescuing_with_selectors, settled,
}

with scenarios

test "anyone who is signed in can download a settled auction's parts" {
  play(() => {
    q = settled()
    reply = q.bo.get("{q.address()}/parts.csv")
    expect reply.body.replace("\"", "").lines()[1..] == [
      "1,remove,Web,health check <*>,600,health check 1,,,",
      "2,keep,Web,cache miss <*>,300,cache miss 2,,,",
      "3,keep,Payments,card <*> declined,200,card 3 declined,,,",
      "4,remove,Payments,webhook <*> sent,100,webhook 5 sent,,,",
    ]
    expect anonymous().get("{q.address()}/parts.csv").status() == 401
  })
}

test "there's no parts list while a round is open" {
  play(() => {
    q = opened()
    expect q.admin.get("{q.address()}/parts.csv").status() == 404
  })
}

fn rows_of(q: Quarter) -> List<List<Text>> {
  wait(3h)
  csv.rows(q.bo.get("{q.address()}/parts.csv").body, ',')
}

test "the last columns have a selector's name and order, and each part's exceptions" {
  play(() => {
    expect rows_of(rescuing_with_selectors()).map(row => row[1..].join("|")) == [
      "Action|Section|Pattern|MB a day|Example|Name|Order|Except",
      "remove|Web|GET /pay <*> <*>|12000|GET /pay 200 12ms|||3",
      "remove|Web|GET /cart <*> <*>|900|GET /cart 200 4ms|||3",
      "keep|Web|GET * 5?? *|45|GET /pay 500 9ms|Server errors|1|",
      "remove|Jobs|* cron job done|110|Jan 31 cron job done|Cron|2|",
    ]
  })
}

test "the order is the selectors' own, without those that took no line" {
  play(() => {
    q = prepared_with(
      paste_to_select,
      [100, 100, 0],
      usual_selectors.reversed() + [("Cart", "GET /cart *"), ("Slow", "* 12ms")],
    )
    q.open(length: 1h)
    expect rows_of(q)[1..].map(row => row[6..].join("|"))
      == ["Slow|4|", "Cart|3|3", "Server errors|2|", "Cron|1|"]
  })
}

test "a part may have several exceptions" {
  play(() => {
    q = prepared_with(paste_to_select, [100, 100, 0], [("Busy", "* 503 *"), usual_selectors[0]])
    q.open(length: 1h)
    expect rows_of(q)[1..5].map(row => copy row[8]) == ["3; 4", "3", "4", ""]
  })
}

test "text that could be run as a formula has an apostrophe before it" {
  play(() => {
    expect rows_of(opened_with_marks())[1]
      == ["1", "keep", "General", "'-- *", "100", "'-- mark 1", "Marks", "1", ""]
  })
}
