// Saving an auction's selectors, and opening bidding on them.
import calls { Edit }
import json
import tasks
import server/scenarios { kill, start, wait }
import ../share/example_selectors { paste_to_select, usual_selectors }
import ../share/selectors { Selector }
import ./main { play }
import ./quarter { Lag, Quarter, prepared_with, prepared_with_selectors, saving }
import ./setup { Source }
import ./users { invited }

with scenarios

fn saved_source(q: Quarter) -> Source { q.admin.send(Server.setup.current(q.id)).source }

const renamed: [(Str, Str)] = [usual_selectors[0], usual_selectors[1], ("Kettles", "* 418 *")]

test "opening is refused until the organizer has seen a change to the selectors, which ends changes" {
  play(() => {
    (q, (other, _)) = (prepared_with_selectors(), invited("olga", :organizer))
    expect q.ann.send(saving(q.admin, q.id, paste_to_select, renamed)) fails e
      and e.kind is :forbidden

    opening = q.opening(Clock.now() + 1h)
    _ = other.send(saving(other, q.id, paste_to_select, renamed))
    expect q.admin.send(opening) fails e and e.code == "changed_elsewhere"
    q.open(length: 1h)

    expect other.send(saving(other, q.id, paste_to_select, usual_selectors)) fails e
      and e.message == "Bidding has opened, so this auction can no longer be changed."
    expect q.ann.send(saving(q.admin, q.id, paste_to_select, usual_selectors)) fails e
      and e.kind is :forbidden
    expect q.volumes() == [12_000, 900, 45, 110]
  })
}

test "of an opening and a change to the selectors at once, just one is accepted" (
  lags: (Lag, Lag),
) {
  play(() => {
    (q, (other, _)) = (prepared_with_selectors(), invited("olga", :organizer))
    (opening, change) =
      (q.opening(Clock.now() + 1h), saving(other, q.id, paste_to_select, usual_selectors[1..]))
    [is_open, is_changed] = tasks.map([true, false], is_opener => {
      wait(1ms * if is_opener { lags.0 } else { lags.1 })
      reply = if is_opener { q.admin.post_call(opening) } else { other.post_call(change) }
      reply.status() < 300
    }) else panic("there were two")

    expect is_open != is_changed
    expect q.volumes() == if is_open { [12_000, 900, 45, 110] } else { [12_040, 905, 110] }
  })
}

test "a copy has all of an auction's selectors, and goes its own way" {
  play(() => {
    q = prepared_with_selectors()
    q.open(length: 1h)
    kill()
    start([])
    next = q.repeated()
    copied = saved_source(next)
    expect copied.selectors.map(it => Text(it.name)) == ["Server errors", "Cron", "Teapots"]
    expect copied == saved_source(q) and next.volumes() == [12_000, 900, 45, 110]

    longer = Source { ..copied, paste: "{paste_to_select}\n70 MB Mar 2 cron job done" }
    _ = q.admin.send(Server.setup.save_lots(next.id, Edit.of(copied, longer)))
    expect next.volumes()[3] == 180 and q.volumes()[3] == 110
  })
}

test "a selector can bring a paste within 500 lots, and then can't be removed" {
  play(() => {
    q = prepared_with_selectors()
    letters = "bcdfghjklm"
    pods = List
      .filled_by(600, n => {
        name = [n / 100, n / 10 % 10, n % 10].map(digit => letters[digit..digit + 1]).join("")
        "1 MB pod {name} ready"
      })
      .join("\n")

    too_many = "Line 501 would make more than 500 lots."
    expect q.admin.send(saving(q.admin, q.id, pods)) fails e and e.message == too_many
    saved = q.admin.send(saving(q.admin, q.id, pods, [("Pods", "pod * ready")]))
    expect q.admin.send(saving(q.admin, q.id, pods)) fails e and e.message == too_many
    expect saved_source(q) == saved and q.volumes() == [600]
  })
}

test "two selectors can't have names that read alike, or one id" {
  play(() => {
    q = prepared_with_selectors()
    was = saved_source(q)
    expect q.admin.send(
      saving(q.admin, q.id, paste_to_select, usual_selectors + [(" server  ERRORS", "x")])
    ) fails e and e.message == "There's already a selector with that name."

    twin = Selector { ..was.selectors[0], name: "Twin" }
    twins = Source { ..was, selectors: [was.selectors[0], twin] }
    expect q.admin.send(Server.setup.save_lots(q.id, Edit.of(was, twins))) fails e
      and e.kind is :invalid
    expect saved_source(q) == was
  })
}

// The page wouldn't send most of these, so they're written out.
test "the server refuses a bad match, and a 51st selector" {
  play(() => {
    q = prepared_with("", [100, 100, 0])
    (match_text, count, status) =
      each((`a\`, 1, 400), (" ", 1, 400), ("a", 51, 400), ("a", 50, 200))
    rows = List.filled_by(
      count,
      id => `{"id":` + "{id},\"name\":\"S{id}\",\"match_text\":{json.encode(match_text)}}",
    )
    change =
      `{"was":{"paste":"","selectors":[]},"now":{"paste":"","selectors":[` + rows.join(",") + "]}}"
    reply = q.admin.post("/_calls/setup/save_lots", "\{\"id\":\"{q.id}\",\"change\":{change}}")
    expect reply.status() == status
    expect saved_source(q).selectors.size == if status == 200 { count } else { 0 }
  })
}
