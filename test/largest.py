#!/usr/bin/env python3
"""Runs the largest auction through the built server: a 400 KB paste, 500 lots and 40 teams that
all bid at once, and then the slowest selectors. It prints how long each step took, and checks that the books balance."""
import datetime, http.client, json, os, re, subprocess, time
from concurrent.futures import ThreadPoolExecutor

PORT = int(os.environ["PORT"])
LOTS, TEAMS, PLEDGES, CREDIT = 500, 40, 10, 5000
WORDS = ["".join("ghijklmnop"[int(digit)] for digit in str(n)) for n in range(LOTS)]


def send(cookie, name, arguments):
    connection = http.client.HTTPConnection("127.0.0.1", PORT, timeout=60)
    headers = {"content-type": "application/json", "origin": f"http://127.0.0.1:{PORT}", "cookie": cookie}
    connection.request("POST", f"/_calls/{name}", json.dumps(arguments, ensure_ascii=False).encode(), headers)
    reply = connection.getresponse()
    body = reply.read()
    assert reply.status < 300, (name, reply.status, body[:300])
    return reply, json.loads(body or "null")


def call(cookie, route, **arguments):
    return send(cookie, route, arguments)[1]


def timed(cookie, route, most_seconds=60, **arguments):
    start = time.monotonic()
    result = call(cookie, route, **arguments)
    seconds = time.monotonic() - start
    print(f"{route}: {seconds:.2f} s")
    assert seconds < most_seconds
    return result


def sign_in(email):
    reply, _ = send("", "account/sign_in", {"email": email, "password": "a-password"})
    return reply.headers.get_all("set-cookie")[0].split(";")[0]


def wait_for_log(pattern, count):
    for _ in range(600):
        found = re.findall(pattern, open("server.log").read())
        if len(found) >= count:
            return found
        time.sleep(0.05)
    raise TimeoutError(pattern)


def add_teams(admin):
    """Returns each team's id and its one member's cookie."""
    emails = [f"member{n}@example.com" for n in range(TEAMS)]
    for email in emails:
        call(admin, "people/invite", name=email, email=email, role="member")
    for code in wait_for_log(r"/reset#([\w-]+)", TEAMS):
        call("", "reset/set_password", code=code, password="a-password")

    user_ids = {person["email"]: person["id"] for person in call(admin, "people/list")}
    team_ids = [call(admin, "teams/add", name=email) for email in emails]
    for team_id, email in zip(team_ids, emails):
        call(admin, "teams/seat", team_id=team_id, user_id=user_ids[email])
    return team_ids, [sign_in(email) for email in emails]


def largest_paste(two_bytes):
    """Long runs of dotted words, digits or accents are the slowest to find a pattern in."""
    return "".join(f"900 MB {word} {two_bytes * 393}\n" for word in WORDS)


def prepare(admin, team_ids):
    id = call(admin, "auctions/create", title="Largest")
    empty = {"paste": "", "selectors": []}
    words, addresses, accents = (empty | {"paste": largest_paste(word)} for word in ["x.", "1.", "é"])
    timed(admin, "setup/save_lots", id=id, change={"was": empty, "now": accents})
    timed(admin, "setup/save_lots", id=id, change={"was": accents, "now": addresses})
    timed(admin, "head_starts/repeat", earlier_id=id, title="Copy")
    timed(admin, "setup/save_lots", id=id, change={"was": addresses, "now": words})

    credits = [{"team_id": team_id, "amount": CREDIT} for team_id in team_ids]
    was = call(admin, "setup/current", id=id)["division"]
    now = {"storage": TEAMS * CREDIT, "credits": credits}
    timed(admin, "setup/save_division", id=id, change={"was": was, "now": now})
    open_bidding(admin, id)
    return id


def open_bidding(admin, id, most_seconds=60):
    tomorrow = datetime.datetime.now(datetime.timezone.utc) + datetime.timedelta(days=1)
    seen = call(admin, "setup/current", id=id)
    timed(admin, "rounds/open", most_seconds, id=id, seen=seen, closes_at=tomorrow.isoformat(), rescue_length="day")


def try_selectors(admin, team_ids, title, lines, matches):
    """Saves, opens and copies an auction, each within 10 seconds, and returns its lots."""
    print(f"{title}:")
    id = call(admin, "auctions/create", title=title)
    was = call(admin, "setup/current", id=id)
    selectors = [{"id": n, "name": f"{n:é>60}", "match_text": match} for n, match in enumerate(matches)]
    division = {"storage": 1, "credits": [{"team_id": team_ids[0], "amount": 1}]}
    call(admin, "setup/save_division", id=id, change={"was": was["division"], "now": division})
    source = {"paste": "\n".join(lines), "selectors": selectors}
    timed(admin, "setup/save_lots", 10, id=id, change={"was": was["source"], "now": source})
    open_bidding(admin, id, 10)
    timed(admin, "head_starts/repeat", 10, earlier_id=id, title="Copy")
    return [standing["lot"] for standing in timed(admin, "board/of", id=id)["standings"]]


def try_slowest_selectors(admin, team_ids):
    long_lines, short_lines = ["1 MB " + "a" * 1990] * 190, ["1\ta"] * 100_000
    for title, lines, match in [
        ("Many stars", long_lines, "*a*a*a*a*a*a*a*a*b"),
        ("Many question marks", long_lines, "*" + "a?" * 98 + "b*"),
        ("Many lines", short_lines, "*" + "a?" * 98 + "b*"),
        ("Many lines and stars", short_lines, "*" * 198 + "b*"),
        ("Many lines that nearly fit", ["1\t" + "a" * 17] * 20_000, "*a?a" * 5 + "*" + "?a" * 89 + "*"),
        ("Many lines that every selector fits", short_lines, "*" * 200),
    ]:
        lots = try_selectors(admin, team_ids, title, lines, [match] * 50)
        assert [lot["volume"] for lot in lots] == [len(lines)]

    # Each of 450 patterns loses a line to each of the 50 selectors.
    lines = [f"1 MB {word} {n}" for word in WORDS[:450] for n in range(51)]
    lots = try_selectors(admin, team_ids, "Many exceptions", lines, [f"* {n}" for n in range(50)])
    assert [len(lot["exceptions"]) for lot in lots] == [0] * 50 + [50] * 450


def bid(id, team, cookie):
    """Four teams back each of the first hundred lots, with more than it needs between them."""
    own = next(it for it in call(cookie, "teams/roster")["teams"] if it["is_mine"])
    call(cookie, "teams/confirm", auction_id=id, seen=own["members"])
    for n in range(PLEDGES):
        change = {"was": 0, "now": 300 + team}
        call(cookie, "pledges/set", id=id, round="first", lot_number=team // 4 * PLEDGES + n + 1, change=change)


def main():
    wait_for_log("ready", 1)
    admin = sign_in("admin@example.com")
    team_ids, members = add_teams(admin)
    id = prepare(admin, team_ids)

    start = time.monotonic()
    with ThreadPoolExecutor(8) as pool:
        list(pool.map(lambda team: bid(id, team, members[team]), range(TEAMS)))
    print(f"{TEAMS * PLEDGES} pledges: {time.monotonic() - start:.2f} s")

    timed(admin, "rounds/close", id=id, round="first")
    timed(members[0], "pledges/wallet", id=id)
    board = timed(members[0], "board/of", id=id)
    assert board["total_left"] == sum(account["left"] for account in board["accounts"]) == TEAMS * CREDIT - 100 * 900
    assert not any(standing["is_out_of_reach"] for standing in board["standings"])
    for cookie in members:
        call(cookie, "pledges/set_finished", id=id, round="rescue", has_finished=True)
    timed(admin, "rounds/close", id=id, round="rescue")
    board = timed(members[0], "board/of", id=id)
    assert len(board["standings"]) == LOTS
    assert sum(account["charged"] for account in board["accounts"]) == 100 * 900
    assert board["summary"]["volume_kept"] == 100 * 900
    try_slowest_selectors(admin, team_ids)


settings = {
    "ADMIN_EMAIL": "admin@example.com",
    "ADMIN_PASSWORD": "a-password",
    "SMTP": "log",
}
with open("server.log", "w") as log:
    server = subprocess.Popen([os.environ["PROGRAM"]], env=os.environ | settings, stdout=log, stderr=log)
    try:
        main()
    finally:
        server.terminate()
        server.wait()
