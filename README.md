# Log Retention Auction

Teams pool sealed bids to decide which kinds of log line stay searchable. An organizer pastes sample lines with their daily volumes, may split and join their lots with selectors, and divides the storage among the teams as credit. After a sealed round and a rescue round, the result is a workshop manual whose numbered parts are marked keep or remove. [NOTES.md](NOTES.md) has the rules and the open questions.

## Trying it

    ADMIN_EMAIL=you@example.com ADMIN_PASSWORD=a-long-password stet run

Open the address that it prints, sign in, and press **Load a sample quarter**. Invite people on the People screen, where each invitation's link is printed in the terminal in place of being mailed. Put them or yourself on teams, and open bidding. Each member confirms her team's list before she pledges.

`stet test --scripts` runs the tests, which need Node 22.15 or later, Chromium and Python 3. `stet prove` runs the proofs.

## Who can still help
While a round is open, each team's bar shows the credit that it has left, with the teams' total below. A lot that needs more than that total is marked "Out of reach", though it still takes pledges. Sealed pledges aren't counted, since that would give them away, so a team may already have promised what its bar shows. Each lot is judged alone, so the teams may not be able to keep all of the unmarked ones.

## Volumes
Every volume is a day's. A line that says it's for another period, as `5 GB per hour` and `5 GB hourly` do, is refused. If such words are the sample's own, write `/day`, as in `30 MB/day hourly backup done`. Only the forms in NOTES.md are recognized, and only straight after the volume, so `5 GB yearly`, `5 GB every hour` and `5 GB (hourly)` are each read as 5 GB a day of a sample that begins with those words.

## Selectors
Below the sample lines, an organizer can add selectors, such as Server errors with the match `GET * 5?? *`. A line goes to the first selector that matches it, and each selector's lines are one lot, so teams can keep a log's errors without paying for its successes. A lot says "except" with the lots that took pasted lines which fit it. Once bidding has opened, anyone can look up a real line to see its lot.

**Only pasted lines have volumes, so a broad match may cover more of the real log than was paid for.** Exceptions come from pasted lines too, so when you set up the log store's filters, apply the selectors first and in order, as the manual's procedure says.

## What can still split or join lots
These apply to the lines that no selector takes.
- Values that are all letters can't be told from words, so a month's name, the end of `fluentd-bqzwt` or an IPv6 address with no digit, such as `dead::beef`, makes a lot of its own. MAC addresses, email addresses, long hex strings and fields such as `user=` or `"user":` are the exceptions.
- An email address may have Latin letters, with or without accents. A letter of any other script ends it, so that the last word of `发送给bob@example.com成功` is kept, and `иван@example.com` makes a lot of its own. So do `root@localhost`, whose host has no dot, and `_a@example.com`.
- A field's quotes stay in the pattern, so `user="Ann Lee"` and `user=bo` are different lots. A name in escaped quotes, as in `user=\"ann\"`, is taken for a word.
- A unit after a space is a word too, so `850 µs` and `1.2 ms` are different lots, though `850µs` and `1.2ms` aren't.
- Spaces that pad a number are dropped just inside brackets and after a field's `=`. Anywhere else a run of them counts as one space, so `|  5|` and `|555|` are different lots, as are `took: 5` and `took:55`. No-break spaces aren't padding. And `id= 5/paid` isn't joined with `id=55/paid`, since it could be an empty field with a word after it.
- Only 0 to 9 count as digits.

The reverse can happen to a short word that's spelled with a to f and joined to a value by colons. In `add:2001:db8::1` it can't be told from a part of the address, and is blanked with it. Nor can the end of a name be found in `user=张三登录`, which has no space or punctuation after it, or in `id=5:failed`, since a value may have colons and slashes in it. A value also takes a word that touches it in a language with spaces, as in `id=5성공`, and one that isn't in ASCII takes the word after a middle dot, since `ジョン・スミス` is one name. A word that touches a color code is blanked with the code's digits, and `https` in `web-1-https` passes for the end of a pod's name.

**A backslash begins one of JSON's escapes only inside double quotes,** up to the closing quote or the end of the line. So `user=CORP\tom` is one name, but in `msg="user=CORP\tom"` the `\t` is a tab, and that line makes a lot of its own. Outside double quotes, `\u6210` is blanked as an identifier and `id=1\tpaid` as one value. So is an escape that's been escaped again, such as `\\u6210`, or one that JSON doesn't have, such as `\xe6`.

The preview shows the lots before they're saved, so such lines can be edited to match, or given a selector.

## What's proved
The proofs are about how lots are made, and what the server works out and saves. How the page shows it is only tested.

**Making lots,** from any selectors and any paste that's accepted (share/lots.stet):
- No volume is lost or counted twice. Each line goes to just one lot, which is that of the first selector that matches it, or else of its pattern. A lot's volume is the sum of its lines', rounded up.
- Looking up a pasted line's sample gives that lot.
- A lot whose pattern or match fits another lot's pasted line names that lot as an exception.

These start from each line as it was read. Reading its volume, telling where its sample begins, finding its pattern and matching it are only tested. The limits above say where they can go wrong, and [REVIEWS.md](REVIEWS.md) has a few more such lines.

**Settling,** for any pledges (src/settlement.stet, src/ledger.stet and src/ledger_proofs.stet):
- A lot is kept exactly when its pledges cover it. One that's kept in the first round stays kept, at the same charges.
- Nobody pays for a removed lot, and the teams' charges add up to the volume kept.
- On each kept lot, a team pays no more than it pledged. Its charge and its refund are each within 1 MB of its proportional share. That's lot by lot, so over 100 lots a team may be nearly 100 MB from its share.

**The figures that the server sends** (src/board.stet and src/pledges.stet):
- It says truly which lots are short, and by how much.
- What a team has left is its credit, less its charges and its pledges that stand on short lots. That's never less than nothing or more than its credit, and the total is the sum of those figures.
- A lot is marked "Out of reach" just when a round is open and its shortfall is more than that total. No pledges that the teams could afford in that round would keep it.
- In the manual's team accounts, pledges on removed lots return in full, and so does all that isn't charged on kept lots.
- On a team's own card, the sealed and free amounts are right, and the parts add up to its credit.

**Pledging** (src/pledges.stet, src/teams.stet, src/rules.stet and src/validity.stet):
- No team is charged more than its credit, and its sealed pledges never come to more than it has left.
- A member's pledge is accepted just when her team has credit in the auction and can afford it, she has confirmed its list, the round is still open, the lot is short, and the pledge is still the one that her page says she saw. It's saved as she sent it, and her team's other pledges are left alone. That her dialog did show that amount is only tested, though the compiler checks that the page leaves it to a form to say.
- No call or job changes a team's pledges, except for a member who has confirmed its list, before the deadline, on a lot that's short. Only its members can say that it has finished.
- A member confirms only for herself and her own team, while a round of that auction is open, and that's never undone. It's refused if her team has someone who isn't on the list that she sent. That the names and addresses are the ones she saw is only tested.

**Rounds** (src/rounds.stet and src/rules.stet):
- Bidding opens only on the lines and selectors that the organizer's page sent as shown, and on the lots that they make. From then on, the selectors, the lots and the credit never change.
- A round closes on just the pledges that were sealed. It never reopens, and they never change.
- If a lot is short after the first round, there's a rescue round. Its deadline is at least an hour after it opens, and it closes within that hour only if every team with credit and a member has finished. For a round that closes by itself, the hour is checked each time. The hour goes by the clock, even while the server is down or a member is disabled.

**Teams, while a round is open** (src/rules.stet):
- Only a team's own members add someone to it or take a teammate off, and none takes herself off. But an organizer can give an empty team its first member, or remove a person from the app altogether. That she can do so only by withdrawing an invitation is checked on every save.
- Only its own members add someone to a team that has sealed pledges. This rests on such a team's having a member, which is checked on every save.
- No account is on two teams in one round, even after it's taken off the first.

**Secrecy** (src/secrecy.stet, src/rules.stet and src/teams.stet). The proofs can't tell who is behind an account, so see "Whom you have to trust".
- Whatever another team has sealed, anyone gets the same answers and refusals, even an organizer, when she:
  - reads the list of auctions, an auction and its setup, her team's card, the list of teams or the spreadsheet
  - pledges, confirms, says that her team has finished, moves a deadline, adds someone, takes someone off or withdraws an invitation
- Sealing a pledge changes nothing in the app that other teams can read, and what those other actions save doesn't depend on it.
- In the list of teams, only an organizer is sent the addresses of another team's members.

The compiler also checks that sealed pledges are read only for the team itself, to close a round, and to check the rules. Outside src/state.stet and its rules, no other code can even ask whether a team has any.

**Where the proofs stop.** They're about calls that return, and they trust Stet's store and accounts. They say nothing of how long a reply takes. Nor do they cover what an earlier release saved:
- Its rows are tested at the first start, which is refused if a team has overspent or a sealed pledge has no open round.
- A rescue round that it opened may last less than an hour.
- If it grouped lines differently, a lookup may not find their lots. The lookup warns of that if the lots' examples show it.

## What's checked on every save
- The teams' credit fits in the storage.
- Only an organizer or a deadline changes an auction, and only an organizer sets someone else's name.
- No person or team is given a name that another has.
- Only its own members add someone to a team whose list has been confirmed in an auction that's open. With the proofs about confirming, that keeps a pledge to the people whom its maker confirmed, or her team added afterwards.
- Once no round is open, nobody is held to the team that took them off.
- During a round, a seat is only taken by a teammate or goes with its account, and a team that has sealed pledges has a member. Only withdrawing an invitation removes an account, and Stet's accounts refuse that for anyone who has had a password.

## What's only tested
- Reading a line's volume and its period, and grouping lines, with generated numbers, addresses, padding and escapes among varied words and punctuation.
- That nobody changes or withdraws a colleague's pledge without having been shown its amount, through generated orders of typing, reloading and pressing.
- Matching a line, and that a lot names no needless exception. Both are compared with slow models.
- The limits on selectors, that their names differ, and that a copy of an auction has them.
- That a line which is looked up isn't stored on the device. The page finds its lot without calling the server, and gives no notice about it when a round closes.
- Everything that the page and the spreadsheet show, including how the bars and marks are drawn and kept up to date.
- An auction's totals of volume, each lot's list of backers, and a team's own list of its pledges. Generated auctions with four bidding teams are compared with the spec's arithmetic.
- That a member is shown the right addresses, that look-alikes are marked, and that no other call gives an address away.
- Who reads each pledge, through generated changes to the teams.
- That rounds close on time, and that valid requests other than pledges are accepted.
- Colleagues bidding at once and while a round closes, or taking each other off, in some 200 orders for each race. Also lost replies, crashes and restarts.
- That the other calls give away no sealed pledge, in either round.
- The largest auction that was tried, with 500 lots and 40 teams, and 50 slow selectors on up to 100,000 lines (test/largest.py).

## Whom you have to trust
- **Whoever runs the server** can read its files, which aren't encrypted. Its log shows who pledged and when, though not how much.
- **An organizer** can put anyone on a team while no round is open, including a second account of her own. The program can't know who is behind an account, so each member has to judge her team's list by its addresses. **A stranger who is confirmed sees the pledges, and an organizer's own accounts can still spend a team's credit or take its members off.** Only an address outside ASCII is marked, so `examp1e.com` isn't.
- **Your teammates** can add anyone who has no team, who then sees your pledges without your being asked again.
- **Admins** can demote or disable each other.

An open page is sent nothing when another team pledges, though the time that a reply takes may show that something was being saved.

## The code
- src/ is the server. Start at state.stet and ledger.stet for the data, rules.stet for how it may change, and access.stet for who may do what. accounting.stet says what the claims mean by a charge, a refund and a balance.
- site/ is the page, and share/ has what both use, such as the grouping of lines and the selectors.
- The page uses Stet's look, data table, code field, sortable list, dialogs, menus, toasts and icons. A lot's example lines are plain wrapped text and not a code view, since they have no syntax to color. The setup steps aren't tabs, so that unsaved changes stay in sight. A deadline that's one to three days away doesn't use Stet's relative time, which would round it down to days.

## Putting it online
Stet's pages are experimental, and `stet doc KNOWN.pages` lists their known bugs.

For a hosting service, run `stet release --verify --target x86_64-linux-gnu` and then `stet deploy docker`, which adds a Dockerfile and out/backup. Ship everything in out/, and give it these settings. `stet doc DEPLOY BACKUPS` has the rest.
- HOST=0.0.0.0 serves other machines, and PORT is 8080 by default. HOSTS lists the names that people call it by, separated by commas, such as notes.example.com or a router's nas.lan or nas.fritz.box. The server refuses any other, apart from an address or a local name such as localhost.
- STET_BEHIND_PROXY=https says that a proxy in front of it handles TLS. With no proxy, as on a local network, set it to `none`. Passwords and cookies then travel unencrypted.
- DATA is the folder that it saves in, which has to be on a disk that lasts. After the first start, set DATA_THERE=1, so that it won't start empty if that disk is missing. Back it up with `out/backup --from FOLDER --to NEW_FOLDER`, and never with cp.
- ADMIN_EMAIL and ADMIN_PASSWORD add an admin. Use an address that's yours, since its mail can reset the password. If no admin can sign in, a new address adds another.
- SMTP is the mail relay's HOST:PORT, and SMTP_LOGIN is user:password@HOST if it needs a login. MAIL_FROM is the sender's address, and SITE_URL is where a mail's links lead.
