# Log Retention Auction

When a shared log store is too full, teams use this app to decide which kinds of log line stay searchable. An organizer pastes sample lines with their daily volumes, and each kind of line becomes a *lot*. She divides the storage among the teams as credit, and they make sealed pledges on the lots that they rely on. A lot is kept if its pledges cover its volume, so teams can share its cost. After one rescue round, the result is a workshop manual whose numbered parts are marked keep or remove.

## Running an auction
Start the server, open the address that it prints, and sign in. Then follow these steps, or press "Load a sample quarter" to start from a larger auction.

    ADMIN_EMAIL=you@example.com ADMIN_PASSWORD=a-long-password stet run

1. **Make the teams.** On People, invite Bo. His link is printed in the terminal, so open it in a private window and choose his password. On Teams, add Red and Blue, and put yourself on Red and Bo on Blue.
2. **Make the lots.** On Auctions, type a title and press "New auction". Paste these lines, and press "Save lots". The last two differ only in a number, so they become one lot of 200 MB.

       600 MB GET /health 200 3ms
       300 MB cache miss for key 81f2
       150 MB card 4417 declined
       50 MB card 9023 declined

3. **Give out the credit.** Enter 600 MB of storage, with 400 MB for Red and 200 MB for Blue. Press "Save credit", and then "Open bidding".
4. **Pledge in secret.** Each of you presses "Confirm this list", which names the teammates who will see your pledges. For Red, pledge 100 MB on lot 1 and 300 MB on lot 2. For Blue, Bo pledges 100 MB on lot 2 and 100 MB on lot 3. Then press "Close round", or wait for the deadline.
5. **Rescue what you can.** Lot 2 is kept, and its excess has gone back. The other pledges still stand, so Red has 75 MB left and Blue has 25 MB. Lot 1 is 500 MB short, and is marked "Out of reach". Lot 3 is only 100 MB short, so each of you pledges all that's left on it. Both tick "Tell everyone that we've finished", and you close the round.
6. **Read the manual.** Red is charged 300 MB and Blue 200 MB, which add up to the 500 MB that's kept.

   | Part | Action | Log line | MB a day | Pledges, in MB |
   |-|-|-|-|-|
   | 1 | Remove | `GET /health # #` | 600 | Red gets back 100 |
   | 2 | Keep | `cache miss for key #` | 300 | Red pays 225, gets back 75. Blue pays 75, gets back 25 |
   | 3 | Keep | `card # declined` | 200 | Blue pays 125. Red pays 75 |

To group lines in another way, add *selectors* below the paste. For example, the match `GET * 5?? *` makes one lot of a server's errors, so that teams can keep those without paying for its successes. Once bidding has opened, anyone can look up a real line to see its lot. [NOTES.md](NOTES.md) has the rest of the rules.

## What's proved
`stet prove` proves these things about making lots, and about what the server works out and saves.

**Lots.** Each pasted line goes to just one lot, which is that of the first selector that matches it, or else of its pattern. A lot's volume is the sum of its lines', rounded up, and looking up a pasted sample gives its lot. A lot that fits another's pasted line names that lot as an exception. All of this starts from each line as it was read, and reading it is only tested.

**Charges.** A lot is kept exactly when its pledges cover it, and one that's kept in the first round stays kept at the same charges. Pledges on a removed lot return in full, and the charges add up to the volume kept. On each kept lot, a team pays no more than it pledged, and its charge and refund are within 1 MB of its proportional share. No team is charged more than its credit, or seals more than it has left.

**Figures.** The server sends each lot's true shortfall, each team's true account and what it has left, and a member's true sealed and free amounts. It marks a lot "Out of reach" just when an open round's teams have less left than the lot needs, and no pledges that they could afford would then keep it.

**Pledges.** Only a member who has confirmed her team's list can change its pledges, before the deadline and on a lot that's short. Such a pledge is accepted just when her team can afford it, and the amount that it replaces is the one that her page says she saw. It's saved as she sent it, and the team's other pledges are left alone. She confirms only for herself, for good, and not if her team has someone who isn't on the list that she sent. Only a team's members can say that it has finished.

**Rounds.** Bidding opens on the lines and selectors that the organizer's page sent as shown, and then the selectors, the lots and the credit never change. A round closes on just the pledges that were sealed, which never change, and it never reopens. If a lot is short there's a rescue round, which lasts at least an hour unless every team with credit and a member has finished. For a round that closes by itself, that hour is checked each time.

**Teams.** During a round, only a team's members add someone to it or take a teammate off, and no account is on two teams, even one after the other. An organizer can still remove a person from the app, or give an empty team its first member if it has no sealed pledges.

**Secrecy.** Whatever another team has sealed, anyone gets the same answers and refusals, even an organizer. That covers reading the auctions, their setup, her team's card, the teams and the spreadsheet. It also covers pledging, confirming, finishing, moving a deadline, adding or taking off a member, and withdrawing an invitation. Sealing a pledge changes nothing that other teams can read, and what those other calls save doesn't depend on it. In the list of teams, only an organizer is sent the addresses of another team's members. The compiler also checks that sealed pledges are read only for their team, to close a round, and to check the rules.

The proofs are about calls that return, and they trust Stet's store and accounts. They don't cover what an earlier release saved. That's checked at the first start, which is refused if a team has overspent or a sealed pledge has no open round.

## What's checked on every save
These rules aren't proved, but a change that breaks one isn't saved.
- The teams' credit fits in the storage, and no person or team is given a name that another has.
- Only an organizer or a deadline changes an auction, and only an organizer sets someone else's name.
- Only its own members add someone to a team whose list has been confirmed in an open auction.
- During a round, an organizer takes a seat away only by withdrawing an invitation. Once no round is open, nobody is held to the team that took them off.
- A team that has sealed pledges has a member. The proof about empty teams rests on this.

## What's only tested
`stet test --scripts` runs the tests, which need Node 22.15 or later, Chromium and Python 3.
- Reading a line's volume and finding its pattern are tested on generated lines. Matching it, and naming no needless exception, are compared with slow models.
- Everything that the page and the spreadsheet show is only tested, including the example above. So a member's having really seen the list that she confirms, or the pledge that she replaces, is only tested.
- An auction's totals, each lot's backers and a team's list of its pledges are tested, partly by generated auctions that are compared with the spec's arithmetic.
- Tests check who reads each pledge as the teams change, and that no other call gives away a sealed pledge or an address. They also check that a line which is looked up isn't sent or stored.
- Tests check the limits on selectors, that rounds close on time, and that valid requests other than pledges are accepted.
- Each race, such as colleagues bidding at once, is tried in some 200 orders. Lost replies, crashes and restarts are simulated.
- The largest auction that's tried has 500 lots and 40 teams, or 50 slow selectors on 100,000 lines.

## Limits
### Reading a paste
The preview shows the lots before they're saved, so check it for these.
- A volume is a day's. `5 GB per hour` is refused, but `5 GB yearly`, `5 GB every hour` and `5 GB (hourly)` are read as 5 GB a day of a sample that begins with those words. `500 Mb` is read as megabytes.
- A bare number before a tab is a volume, so a column of row numbers is read as the volumes. It's in MB even before a unit that isn't known, such as `ГБ`, `Go` or `(GB)`. But it's in GB if the sample happens to begin with `GB`.
- After a unit, a sample loses a leading `|` or comma, so a lookup or a selector that has it won't find the line.
- A heading is cut at 80 bytes, so two that begin alike can become one section.

### Grouping lines
These lines are split, unless you edit them to match or give them a selector.
- A value that's all letters passes for a word, as a month's name, the end of `fluentd-bqzwt` and `dead::beef` do. So does a unit after a space, as in `850 µs`. Only 0 to 9 count as digits.
- A name is blanked after `user=` or `"user":`, but not after `user:`, `'user':` or `user_name=`, or in escaped quotes such as `user=\"ann\"`. Quotes stay in the pattern, so `user="Ann Lee"` and `user=bo` are two lots.
- `иван@example.com`, `root@localhost` and `_a@example.com` aren't blanked as whole email addresses.
- Padding is dropped only just inside brackets and after a field's `=`, and a no-break space isn't padding. So `|  5|` and `|555|` are two lots, as are `id= 5/paid` and `id=55/paid`.
- Inside double quotes a backslash begins an escape, so `msg="user=CORP\tom"` has a tab in it, and makes a lot of its own.

These lines are joined, unless a selector parts them.
- Any word with a digit is blanked, so the statuses 200 and 500 share a lot, as do Kubernetes' `E0109` and `I0109`. A word that touches a color code goes with the code's digits.
- A field such as `order_id=` or `valid_token=` loses any value, even `true` or `expired`. It may lose the next word too, as in `id=5:failed`, `user=张三登录` and `id=5성공`, or after a middle dot in a name that isn't ASCII.
- `add` passes for a part of the address in `add:2001:db8::1`, and `https` for the end of a pod's name in `web-1-https`.
- An escape isn't read outside double quotes, so `id=1\tpaid` is one value. Nor is one that's escaped twice, such as `\\u6210`, or that JSON doesn't have, such as `\xe6`.

If an earlier release grouped an auction's lines differently, a lookup may miss them. It warns of that if the lots' examples show it.

### Using the result
- **Only pasted lines have volumes, so a broad match may cover more of the real log than was paid for.** Exceptions come from pasted lines too, so have the log store apply the selectors first and in order. The manual doesn't say what to do with a line that's in no lot.
- The spreadsheet puts an apostrophe before text that could be run as a formula, so `-- *` is written as `'-- *`. A real leading apostrophe looks the same, so copy such a match from the manual.
- Rounding is lot by lot, and the fractions go to the later teams. Over 100 lots, a team may be nearly 100 MB from its share.
- Renaming a team changes past manuals.
- A manual has no search box, and the browser can't find the rows of a long section that are out of view. Printing has them all.

### Whom you have to trust
- **Whoever runs the server** can read its files, which aren't encrypted. Its log shows who pledged and when, though not how much. The rescue round runs by the clock, so an outage can use it up.
- **An organizer** can put anyone on a team while no round is open, including a second account of her own. A stranger who is confirmed sees the pledges, and any member can spend the team's credit or take the others off. So check your team's addresses. Only one outside ASCII is marked as a look-alike, so `examp1e.com` isn't. Don't go by names, since the blank U+2800 and control characters make a name different.
- **An organizer** can also close the first round at once, or disable a team's members. If a team's members have only been invited, she can withdraw their invitations, seat herself and spend its credit.
- **Your teammates** can add anyone who has no team, who then sees your pledges without your being asked again.
- **Any member** can keep a newcomer off a rival's team during a round, by adding him to her own first.
- **Admins** can demote or disable each other.

An open page is sent nothing when another team pledges, though the time that a reply takes may show that something was being saved.

## The code
- src/ is the server. Start at state.stet and ledger.stet for the data, rules.stet for how it may change, and access.stet for who may do what. accounting.stet says what the claims mean by a charge, a refund and a balance.
- site/ is the page, and share/ has what both use. There, lots.stet turns a paste into lots, with line_volumes.stet to read each volume and patterns.stet to find each pattern.
- The page uses Stet's look, data table, code field, sortable list, dialogs, menus, toasts and icons. A lot's example lines are plain wrapped text and not a code view, since they have no syntax to color. The setup steps aren't tabs, so that unsaved changes stay in sight. A deadline that's one to three days away doesn't use Stet's relative time, which would round it down to days.

## Putting it online
Stet's pages are experimental, and `stet doc KNOWN.pages` lists their known bugs.

For a hosting service, run `stet release --verify --target x86_64-linux-gnu` and then `stet deploy docker`, which adds a Dockerfile and out/backup. Ship everything in out/, and give it these settings. `stet doc DEPLOY BACKUPS` has the rest.
- HOST=0.0.0.0 serves other machines, and PORT is 8080 by default. HOSTS lists the names that people call it by, separated by commas, such as notes.example.com or a router's nas.lan or nas.fritz.box. The server refuses any other, apart from an address or a local name such as localhost.
- STET_BEHIND_PROXY=https says that a proxy in front of it handles TLS. With no proxy, as on a local network, set it to `none`. Passwords and cookies then travel unencrypted.
- DATA is the folder that it saves in, which has to be on a disk that lasts. After the first start, set DATA_THERE=1, so that it won't start empty if that disk is missing. Back it up with `out/backup --from FOLDER --to NEW_FOLDER`, and never with cp.
- ADMIN_EMAIL and ADMIN_PASSWORD add an admin. Use an address that's yours, since its mail can reset the password. If no admin can sign in, a new address adds another.
- SMTP is the mail relay's HOST:PORT, and SMTP_LOGIN is user:password@HOST if it needs a login. MAIL_FROM is the sender's address, and SITE_URL is where a mail's links lead.
