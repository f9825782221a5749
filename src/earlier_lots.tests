// Auctions whose saved lots aren't the ones that their lines make, as when an earlier release
// grouped those lines differently.
import test_tabs { css }
import server/members
import server/saved_state
import server/scenarios { kill, start, wait }
import ./main { scene_settings }
import ./quarter { opened, prepared, saving }
import ./roles { Role }
import ./state { database }

with scenarios

fn play(scene: fn()) {
  scenarios.run(main_with_swapped_lines, settings: scene_settings(), scene)
}

fn main_with_swapped_lines() -> u8 {
  if Env.get("LINES") is some(lines) {
    swap_lines(lines) catch _ { return 1 }
  }

  main.main()
}

// No call can change an auction's lines without its lots, so this does it as an admin is added.
fn swap_lines(lines: Str) {
  with saved_state.Store = database.open(state.store_options) {
    rank = Role.admin.rank()
    members.add_admin_from_env_with("SWAPPER", "ADMIN_PASSWORD", database, rank, (draft, _) => {
      for id in draft.state.pastes.all().keys() { draft.state.pastes.put(id, lines) }
    })
  }
}

fn restart_with_lines(lines: Str) {
  kill()
  start(["LINES={lines}", "SWAPPER=swapper@example.com"])
}

const one_lot = "900 MB took 850µs\n100 MB took 1.2ms"

test "bidding opens on the lots that the organizer's preview shows" {
  play(() => {
    q = prepared()
    restart_with_lines(one_lot)
    q.open()
    expect q.volumes() == [1000]
  })
}

test "bidding doesn't open while a line would be left out of the lots" {
  play(() => {
    q = prepared()
    restart_with_lines("600 TB took 850µs\n600 TB took 1.2ms")
    expect q.admin.send(q.opening(Clock.now() + 2h)) fails e
      and e.message == "Line 2 brings its lot to more than a petabyte a day."
  })
}

test "an auction that has opened keeps its lots, and a copy of it gets them afresh" {
  play(() => {
    q = opened()
    restart_with_lines(one_lot)
    next = q.repeated()
    expect q.volumes() == [600, 300, 200, 100]
    expect next.volumes() == [1000]
  })
}

const hourly = "5 GB hourly queue full 1\n100 MB webhook 2 sent"

test "a draft with a volume for another period shows its lines, and opens once that's mended"
    with test_tabs {
  play(() => {
    q = prepared()
    restart_with_lines(hourly)
    tab = q.admin.open_tab(q.address())
    expect tab.value("Sample lines") == hourly
    tab.click("Open bidding")
    tab.click("Open")
    expect q.stage() is :draft
    expect tab.has_text(css(".problems"), "Line 1 has a volume for another period")
    expect tab.has_text(css(".form-error"), "Line 1 has a volume for another period")

    _ = q.admin.send(saving(q.admin, q.id, hourly.replace("5 GB hourly", "120 GB")))
    q.open()
    expect q.volumes() == [120_000, 100]
  })
}

test "an auction that has opened settles as it would have, though one of its lines is now refused" {
  play(() => {
    q = opened()
    _ = q.ann.send(q.pledge(:first, 2, 300))
    restart_with_lines(hourly)
    expect q.volumes() == [600, 300, 200, 100] and q.wallet(q.ann).sealed == 300
    wait(4h)
    shown = q.board()
    expect shown.summary.stage is :settled(_) and shown.summary.volume_kept == 300
    expect shown.accounts.map(it => it.charged) == [300, 0, 0]
  })
}
