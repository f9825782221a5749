// What the manual shows. Each figure here was worked out by hand from the pledges in quarter.tests.
import calls { Edit }
import test_tabs { css }
import server/scenarios { kill, start, wait }
import ./main { play }
import ./quarter { opened, opened_with_marks, prepared, rescuing_with_selectors, saving, settled }
import ./teams

with scenarios

test "the manual marks each part keep or remove, and says who pays" with test_tabs {
  play(() => {
    q = settled()
    kill()
    start([])
    tab = q.bo.open_tab(q.address())
    expect tab.texts(css(".title-block dd")) == ["1,200 MB", "700 MB", "500 MB", "500 MB"]
    expect tab.texts(css("section > h2"))
      == ["Look up a line", "1. Procedure", "2. Web", "3. Payments", "4. Team accounts"]
    expect tab.texts(css(".procedure li")) == [
      "Remove parts 1 and 4 from the searchable store.",
      "Keep parts 2 and 3 in place.",
      "Check that the store now takes about 500 MB a day. Do not exceed 1,000 MB.",
    ]
    expect tab.texts(css(".stamp")).map(it => it.lower_ascii())
      == ["remove", "keep", "keep", "remove"]
    expect tab.texts(css(".payments div")) == [
      "475 short", "Red gets back 110", "Blue gets back 15",
      "Red pays 225, gets back 75", "Blue pays 75, gets back 25",
      "Saved in the rescue round", "Red pays 112, gets back 28", "Blue pays 88, gets back 22",
      "No pledges",
    ]

    tab.visit("/")
    expect tab.is_visible("4 lots · kept 500 MB of 1,200 MB a day")
  })
}

test "each team's pledges add up to what it's charged and what it gets back" with test_tabs {
  play(() => {
    q = settled()
    tab = q.ann.open_tab(q.address())
    expect tab.texts(css(".accounts td")).chunks(7).map(cells => cells.join(" "))
      == ["Red 500 450 100 110 103 337", "Blue 300 210 15 15 47 163", "Green 100 0 0 0 0 0"]
    expect tab.has_text(css(".total-charged"), "The charges come to 500 MB")
  })
}

test "if nobody bids, everything is removed and nobody is charged" with test_tabs {
  play(() => {
    q = opened()
    wait(4h)
    tab = q.ann.open_tab(q.address())
    expect tab.texts(css(".title-block dd")) == ["1,200 MB", "1,200 MB", "0 MB", "1,000 MB"]
    expect tab.count(css(".stamp.remove")) == 4 and tab.count(css(".procedure li")) == 2
  })
}

test "the figures lift off the parts to remove, and draw each to scale" with test_tabs {
  play(() => {
    q = settled()
    tab = q.ann.open_tab(q.address())
    labels = ["Part 1: remove", "Part 2: keep", "Part 3: keep", "Part 4: remove"]
    parts: List<Text> = labels.map(label => "svg[aria-label='{label}']")
    expect parts.map(part => tab.count(css("{part} .lifted"))) == [1, 0, 0, 1]

    // The lengths are 240, 120, 80 and 40, with 44 of margin.
    expect parts.map(part => tab.attribute(css(part), "width") else "")
      == ["284", "164", "124", "84"]
  })
}

test "a long section is written in ranges, and only its largest parts are drawn" with test_tabs {
  play(() => {
    q = prepared()
    paste = List.filled_by(15, i => "{50 - i} MB {"x".repeat(i + 1)}").join("\n")
    _ = q.admin.send(saving(q.admin, q.id, paste))
    q.open([copy q.ann], length: 1h)
    for number in [3, 7, 8] { _ = q.ann.send(q.pledge(:first, number, 50)) }
    wait(3h)

    tab = q.ann.open_tab(q.address())
    expect tab.texts(css(".procedure li"))[..2] == [
      "Remove parts 1, 2, 4 to 6, and 9 to 15 from the searchable store.",
      "Keep parts 3, 7, and 8 in place.",
    ]
    expect tab.count(css("svg.part")) == 12 and tab.count(css(".stamp")) == 15
    expect tab.has_text(css("figcaption"), "Only the 12 largest of its 15 parts are drawn.")
  })
}

test "a line that's timed in two units is one part, from the preview to the manual" with test_tabs {
  play(() => {
    q = prepared()
    tab = q.admin.open_tab(q.address())
    lines = """
      900 MB INFO api GET /orders/17 200 took 850µs
      100 MB INFO api GET /orders/92 200 took 1.2ms
      """

    tab.type("Sample lines", lines)
    expect tab.texts(css(".preview .pattern")) == ["INFO api GET /orders/# # took #"]
    expect tab.is_visible("2 lines in 1 lot, 1,000 MB a day")
    tab.click("Save lots")
    for (field, amount) in [
      ("Storage, in MB a day", 1200),
      ("Red", 600),
      ("Blue", 600),
      ("Green", 0),
    ] {
      tab.type(field, "{amount}")
    }

    tab.click("Save credit")
    q.open([copy q.ann, copy q.bo])
    _ = (q.ann.send(q.pledge(:first, 1, 600)), q.bo.send(q.pledge(:first, 1, 600)))
    q.close(:first)

    tab.reload()
    expect tab.texts(css("[aria-current=step]")) == ["Manual"]
    expect tab.texts(css(".stamp")).map(it => it.lower_ascii()) == ["keep"]
    expect tab.texts(css(".payments div"))
      == ["Red pays 500, gets back 100", "Blue pays 500, gets back 100"]
  })
}

test "the manual lists the selectors in order, and marks each part's exceptions" with test_tabs {
  play(() => {
    q = rescuing_with_selectors()
    wait(2h)
    tab = q.bo.open_tab(q.address())
    expect tab.has_text(css(".procedure"), "The first match decides, ahead of any pattern.")
    expect tab.texts(css(".selectors li"))
      == ["Server errors GET * 5?? * is part 3: keep.", "Cron * cron job done is part 4: remove."]
    expect tab.texts(css(".procedure > li"))[1..3]
      == ["Remove parts 1, 2, and 4 from the searchable store.", "Keep part 3 in place."]
    expect tab.texts(css(".parts td.log-line")) == [
      "GET /pay # # except 3",
      "GET /cart # # except 3",
      "Server errors GET * 5?? *",
      "Cron * cron job done",
    ]
    expect tab.texts(css(".payments div")) == [
      "No pledges",
      "No pledges",
      "Blue pays 30, gets back 30",
      "Red pays 15, gets back 15",
      "60 short",
      "Red gets back 50",
    ]
    expect not tab.screen().contains("Teapots")
  })
}

test "a team that's renamed has its new name in a past manual" with test_tabs {
  play(() => {
    q = opened_with_marks()
    wait(3h)
    _ = q.admin.send(Server.teams.rename(q.red, Edit.of("Red", "Rust")))
    expect q.bo.open_tab(q.address()).texts(css(".accounts :is(td:first-child, td:last-child)"))
      == ["Rust", "75", "Blue", "25"]
  })
}
