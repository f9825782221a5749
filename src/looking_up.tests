// Looking up a log line. quarter.tests has the auctions.
import test_tabs { BrowserTab, css }
import server/scenarios { anonymous, becomes_true, checkpoint, count_writes_containing, wait }
import ./board
import ./main { play }
import ./quarter {
  opened_with_cy, prepared_with, prepared_with_selectors, rescuing_with_selectors,
  seal_usual_pledges,
}
import ./screens { look_up, lookup_field }

with scenarios

fn is_stored(tab: BrowserTab, text: Str) -> Bool {
  areas = [test_tabs.TabStorageArea.local, :session, :device, :tab, :unsent]
  tab.address().contains(text)
    or areas.any(
      area => tab.stored_keys(area).any(key => tab.stored(area, key)?.contains(text) == true)
    )
}

test "anyone who is signed in is shown a line's lot, or told that it's in none" with test_tabs {
  play(() => {
    q = rescuing_with_selectors()
    tab = q.admin.open_tab(q.address())
    expect look_up(tab, "GET /login 504 3ms")
      == "3 | Server errors GET * 5?? * | 45 MB a day | Already kept"
    expect look_up(tab, "Mar 2 cron job done") == "4 | Cron * cron job done | 110 MB a day"
    for line in ["GET /pay 201 1ms", "GET /pay 418 1ms"] {
      expect look_up(tab, line) == "1 | GET /pay # # except 3 | 12,000 MB a day | Out of reach"
    }

    expect look_up(tab, "GET /login 200 3ms") == "That line is in no lot."
    expect look_up(tab, " ") == ""
    expect look_up(tab, "\u{a0}") == "That line is in no lot."  // A paste can have such a sample.

    longest = "{"é".repeat(993)} cron job done"
    expect longest.size == 2_000 and look_up(tab, longest).starts_with("4 | Cron")
    expect look_up(tab, "x{longest}") == "That line is longer than 2,000 bytes."
  })
}

test "the page finds the lot that the server made, through escapes, padding and accents"
    with test_tabs {
  play(() => {
    paste = [
      "5 GB per day cache miss 1",
      `900 MB {"log":"order_id=1001\tpaid\n"}`,
      `20 MB {"log":"order_id=1002\tfailed\n"}`,
      `15 MB {"msg": "\u652f\u4ed8 user=al\u3010\u5931\u8d25\u3011"}`,
      "10 MB [ 9999.1] mail to josé@example.com",
    ]

    q = prepared_with(paste.join("\n"), [500, 300, 100])
    q.open()
    tab = q.admin.open_tab(q.address())
    expect look_up(tab, "cache miss 9") == "1 | cache miss # | 5,000 MB a day | Out of reach"
    expect look_up(tab, `{"log":"order_id=7\tfailed\n"}`)
      == `3 | {"log":"order_id=#\tfailed\n"} | 20 MB a day`
    expect look_up(tab, `{"msg": "支付 user=bo【失败】"}`)
      == `4 | {"msg": "支付 user=#【失败】"} | 15 MB a day`
    expect look_up(tab, "[10000.1] mail to ann@münchen.de") == "5 | [#] mail to # | 10 MB a day"
  })
}

test "the manual says whether to keep a line or remove it" with test_tabs {
  play(() => {
    q = rescuing_with_selectors()
    wait(2h)
    tab = q.bo.open_tab(q.address())
    lines = ["GET /login 504 3ms", "Mar 2 cron job done", "GET /pay 201 1ms", "GET /pay 418 1ms"]
    for i, line in lines {
      expect look_up(tab, line).lower_ascii().ends_with(if i == 0 { "| keep" } else { "| remove" })
    }
  })
}

test "a bidder pledges on a line's lot, unless that's already kept" with test_tabs {
  play(() => {
    q = rescuing_with_selectors()
    tab = q.bo.open_tab(q.address())
    expect look_up(tab, "GET /login 504 3ms").ends_with("Already kept")
    tab.type(lookup_field, "Mar 2 cron job done")
    tab.click("Pledge on this lot")
    tab.click("All it needs · 60")
    tab.click("Seal pledge")
    expect q.wallet(q.bo).pledges.map(it => (it.lot_number, Int(it.amount))) == [(4, 60)]
  })
}

test "there's no looking up before bidding opens, or for a visitor" with test_tabs {
  play(() => {
    q = prepared_with_selectors()
    for client in [copy q.admin, copy q.ann] {
      expect not client.open_tab(q.address()).is_visible(lookup_field)
    }

    q.open(length: 1h)
    expect q.ann.open_tab(q.address()).is_visible(lookup_field)
    expect not anonymous().open_tab(q.address()).is_visible(lookup_field)
    expect anonymous().post_call(Server.board.of(q.id)).status() == 401
  })
}

test "a line is looked up with no server, and isn't kept on the device" with test_tabs {
  play(() => {
    q = rescuing_with_selectors()
    tab = q.ann.open_tab(q.address())
    tab.set_network(:offline)
    expect look_up(tab, "hunter2 cron job done").starts_with("4 | Cron")
    tab.set_network(:ok)
    wait(1m)
    expect not is_stored(tab, "hunter2")

    tab.reload()
    expect tab.value(lookup_field) == "" and not tab.screen().contains("hunter2")
  })
}

test "a line that's being looked up as a round closes brings no notice, and still isn't stored"
    with test_tabs {
  set_time_limit(2m)
  play(() => {
    (q, _) = opened_with_cy()
    seal_usual_pledges(q)
    (tab, since) = (q.bo.open_tab(q.address()), checkpoint())
    for (length, heading) in [(2h, "Lots that fell short"), (1h, "1. Procedure")] {
      tab.type(lookup_field, "")  // So that the line is typed afresh in each round.
      tab.type(lookup_field, "cache miss 77")
      wait(length)
      expect becomes_true(15s, () => tab.is_visible(heading))
      expect not tab.screen().contains("may not have been saved")
      expect tab.value(lookup_field) == "cache miss 77" and not is_stored(tab, "miss 77")
      expect tab.is_focused(lookup_field)
    }

    expect since.places_reached("miss 77").is_empty() and count_writes_containing("miss 77") == 0
    tab.reload()
    expect tab.value(lookup_field) == "" and not tab.screen().contains("miss 77")
  })
}

test "a line doesn't follow its reader to another auction" with test_tabs {
  play(() => {
    (q, _) = opened_with_cy()
    next = q.repeated()
    next.open()
    tab = q.bo.open_tab(q.address())
    tab.type(lookup_field, "cache miss 77")
    tab.click(css("nav a", text: "Auctions"))
    tab.click(css("a[href='{next.address()}']"))
    expect tab.value(lookup_field) == "" and not tab.screen().contains("miss 77")
  })
}

test "a pledge that's being typed as its round closes still brings a notice, without the line"
    with test_tabs {
  play(() => {
    (q, _) = opened_with_cy()
    tab = q.bo.open_tab(q.address())
    tab.type(lookup_field, "cache miss 77")
    tab.click("Pledge on this lot")
    tab.type(css("dialog input"), "123")
    q.close(:first)
    expect becomes_true(15s, () => tab.screen().contains("may not have been saved"))
    expect tab.screen().contains("“123”") and not tab.screen().contains("“cache miss 77”")
    expect tab.is_visible("Lots that fell short") and not tab.is_visible("Seal pledge")
  })
}
