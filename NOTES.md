# Notes

## Open questions
None.

## Rules that must always hold
Who may do what:
- A **visitor** sees nothing. People get an account by invitation.
- **Anyone signed in** sees the teams, the lots, each team's credit and how much of it is left, and every team's pledges in a round once it has closed.
- A **team's member** also sees that team's sealed pledges. She sees the email addresses of her teammates and of the people with no team, and never those of other teams. Someone with no team sees none.
- An **organizer** also sees every address, invites and disables people, manages teams, prepares an auction, and opens and closes its rounds. She may be on a team, like anyone else. An **admin** is an organizer who also gives out roles.

People and teams:
- No two people, even disabled ones, and no two teams are given the same name. Case, spacing and invisible characters don't make a name different, within the limits that README.md gives.
- A person is on one team at most, and never on two in one round. Someone who is taken off during a round can join no other team until no round is open, though his own may add him back.
- While a round is open, only a team's own members add someone to it or take a teammate off, and none takes herself off. An organizer can only give an empty team its first member, who may be herself, or withdraw an invitation that hasn't been accepted.
- A team that has sealed pledges always has a member, so an empty team has none to give away.

Lots and credit:
- Each pasted line's volume is counted in exactly one lot, and looking up its sample gives that lot. That's the lot of the first selector that matches it, if any does.
- Among the other lines, and within the limits that README.md gives, those that differ only in numbers, addresses and identifiers are one lot. Those that differ in an ordinary word stay apart, also in languages written without spaces.
- A volume that names another period, in one of the forms below, is never counted as a day's.
- A lot names as exceptions just those lots that took a pasted line which fits its pattern or match.
- A line that's looked up is never saved or logged.
- Bidding opens on the selectors and lots that the organizer's preview shows. From then on the auction can't be deleted, and its selectors, lots and credit never change.
- The teams never hold more credit than there is storage, and each has one credit in an auction.

Pledges:
- A team never commits more than it holds, even when two colleagues bid at once.
- Only a team's own members change its pledges, and only before the round's deadline.
- Nobody changes or withdraws a colleague's pledge without having been shown its amount.
- Until its round closes, a pledge is seen only by people whom its maker confirmed, or whom her team added afterwards. An organizer is no exception.
- What a team is shown to have left is its credit, less its charges and what it has standing on short lots. That's never less than nothing or more than its credit, and it never depends on a sealed pledge. The total is the sum of those figures, including teams that have finished or have no member.
- While a round is open, each lot whose own shortfall is more than that total is marked "Out of reach". It can't be kept, whatever the teams do in that round.

Results:
- There's one sealed round, and then one rescue round if any lot is short. A closed round never reopens, and its pledges never change.
- A rescue round lasts at least an hour, unless every team with credit and a member has finished. An invited or disabled member counts. Its deadline is never in that hour. One that an earlier release opened has neither limit.
- A lot is kept exactly when its pledges cover its volume. Those of the first round stand through the rescue round, so covering the shortfall always saves it.
- A lot that's kept in the first round stays kept, at the same charges, and no rescue pledge on it is ever saved.
- Pledges on a removed lot return in full. On a kept lot the excess returns in proportion to the pledges of both rounds, so the charges equal the volume kept.
- No team is charged more than it pledged, or more than its credit.

## Other rules that a user would notice
Pastes and volumes:
- A paste may have up to 400 KB and make up to 500 lots, counted after the selectors. A line may have up to 2,000 bytes, whether it's pasted or looked up. A lot keeps three of its lines as examples, as they were pasted.
- A line such as `# Checkout` starts a section. A lot belongs to the section where it first appears.
- Everything is counted in whole megabytes a day, and 1 GB is 1,000 MB. A lot's lines are read to the byte, and it has at least 1 MB.
- A volume is in KB, MB, GB or TB. A bare number before a tab is refused if a unit such as GiB, G, bytes or MB/s follows it. So is a comma that doesn't divide thousands, as in `0,500 GB`.
- "per day", "a day" or `/day` after a volume belongs to it, in any letter case, and the rest is the sample. A colon straight after those words is dropped, as is one between spaces after "per day" or "a day". A longer word, as in `a day-long` or `/day/report`, is the sample's.
- Otherwise a line is refused if its volume is followed by another period, whatever punctuation comes next. That's "hourly", "weekly" or "monthly", or else "per", "a", "an" or "/" and a unit of time, with or without a number, as in `/s/7`, `per-hour` and `a two week`. The refusal says to write `/day` if those words are the sample's own.
- The lines and the selectors are saved together, or not at all. Unsaved lines aren't stored on the device, so the page asks before it's left.
- A draft's lots are made afresh when its lines are saved, when it's copied from an earlier auction, and when bidding opens. Members see the lots that were last saved. If it has a line that's now refused, bidding can't open until that's mended.

Patterns:
- A number's sign, point, commas and unit are blanked with it, and the unit may have either kind of µ. UUIDs and long hex strings are blanked too.
- A MAC address is one value, in either case, with colons or hyphens. So is an IPv6 address that has a digit, in any standard form and with any zone. `Db::add:42` is one, but `feed::54321` and the names in `app::db::e2e` aren't. An address's brackets are blanked with it only if it has a port.
- An email address may have accented Latin letters, and a letter of any other script ends it. Its host may be an IP address, but `root@7` isn't one.
- A field's value is blanked if the field is one such as `user=` or `session=`, or is named like `order_id`, `orderId` or `USERID`. `PAID` isn't such a name.
- That value runs to its closing quote, if it has one. Otherwise it ends at a space, or at any ASCII punctuation but `. - _ + @ : / \ = % ~ * $ #` and the apostrophe in `o'brien`.
- Outside ASCII, a value ends at any space or punctuation, and at a symbol before a word, but for the marks in `o’brien` and `ジョン・スミス`. It may be in brackets or quotes, as in `user=「張三」`. An ASCII value with a digit ends at any symbol, and at a word in a language without spaces, as in `id=123已支付`.
- Inside double quotes, up to the closing one or the line's end, JSON's escapes are read first. The pattern shows `\u6210` as 成, and `\t` or `\n` as it's written.
- For padding, `<` and `>` are brackets only as a pair.

Selectors and lookups:
- An auction has up to 50 selectors. Each has a name of up to 60 characters, unique in that auction as a team's is among teams, and a match of up to 200. Both are counted as they're typed, and neither may be blank.
- A match is compared with the whole sample as it was pasted, and case counts. Both are first trimmed, and a run of spaces or tabs is one space, even after a backslash. `*` stands for any text, even none, and `?` for one Unicode code point. A backslash makes the next character literal, and is refused if there's none.
- A selector's lot is shown with its name and its match, in which a run of spaces or of stars is written as one.
- A selector that takes no line makes no lot, and is marked in the preview. Once bidding opens it plays no part, even in a lookup or the spreadsheet's Order, though a copy of the auction has it.
- From a lookup, a bidder can pledge on a lot that's short, and the manual says keep or remove. The line stays in its field when a round closes, with no notice about unsaved text.

Teams:
- A person needn't accept a seat. A member may take a teammate off at any time. The team's pledges stay, and he at once loses sight of them.
- An address that's invited again after a withdrawal is a new account, which may join another team.
- A domain with `xn--` is marked as a possible look-alike too, since that's how a browser sends a character outside ASCII.
- The admins that the settings add are called Admin, Admin 2 and so on.
- A team can't be removed while it has members, or credit in any auction. Some storage may be left undivided.
- The organizer is warned before opening if a team with credit has no members, or only disabled ones.

Bidding:
- A member confirms her team's list once in each auction, before she sets, changes or withdraws a pledge. She needn't confirm to see the pledges, to change the team, or to say that it has finished. The list includes invited and disabled people.
- A confirmation is refused if a person, a name or an address on the list has changed since she saw it. It lasts even if she's taken off and added back.
- A team has one pledge on a lot in each round, which any of its members can change or withdraw. It may be more than the lot needs, or be on a lot that's out of reach. In the rescue round, a lot's row shows it apart from what the team has standing.
- If a colleague changes a pledge after a member has begun to type, "Seal pledge" and "Withdraw" both stop and tell her the new amount, until she answers "Keep mine" or "Use theirs". If she hasn't typed, her field follows the change.
- "Free to pledge", on a team's own card, is what it has left less what it has sealed.
- Saying that a team has finished doesn't lock its pledges.
- An organizer can move a deadline. The rescue round's length is counted from when the first round really closes. A refusal to close it early names the teams that haven't finished, and says when its hour is up, in minutes and in UTC.
- A deadline that's under three days away is given in whole hours, rounded down, and in its last hour in minutes.

The manual:
- A charge is rounded down, and its fraction is carried to the next team in the order of the manual's accounts.
- The manual lists every part, but a section's figure draws only its 12 largest, and labels them by number alone. Its procedure lists the selectors in order.
- The parts list can be downloaded once the auction is settled. Its last columns are Name, Order and Except.
