# Notes

## Open questions
None.

## Rules that must always hold
Who may do what:
- A **visitor** sees nothing. People get an account by invitation.
- **Anyone signed in** sees the teams, the lots, each team's credit and how much of it is left, and every team's pledges in a round once it has closed. Once bidding has opened, she can look up a line.
- A **team's member** also sees and changes that team's pledges while a round is open. She sees the email addresses of her teammates and of the people with no team, and never those of other teams.
- An **organizer** also invites people, manages teams, prepares an auction and its selectors, and opens and closes its rounds. She may be on one team, like anyone else. An **admin** is an organizer who also gives out roles.

Lots and credit:
- A line goes to the first selector that matches it, and each selector's lines are one lot.
- Among the other lines, and within the limits that README.md gives:
  - Those that differ only in numbers and identifiers are one lot.
  - Replacing one number or address in a line with another never changes which lot the line is in.
  - Those that differ in an ordinary word stay in different lots, also in languages written without spaces.
- Each pasted line's volume is counted in exactly one lot, and looking that line up gives that lot.
- A volume that names another period, in one of the forms below, is never counted as a day's.
- A part that fits another part's pasted line always names that part as an exception.
- A line that's looked up is never saved or logged.
- Bidding opens on the selectors and lots that the organizer's preview shows.
- The teams never hold more credit than there is storage, and each has one credit in an auction.
- No team is shown with less than nothing left, or with more than its credit, and the total is the sum of the figures shown.
- A lot that's marked "Out of reach" can't be kept, whatever the teams do in that round.
- Once bidding opens, the selectors, the lots and the credit never change.

Pledges:
- A team never commits more than it holds, even when two colleagues bid at once.
- Only a team's own members change its pledges, and only before the round's deadline.
- Nobody changes or withdraws a colleague's pledge without having been shown its amount.
- Nobody, including the organizer, sees another team's pledges before the round closes.
- Until its round closes, my pledge is seen only by people whom I confirmed, or whom my team added afterwards.
- Nobody is on two teams in one round. Someone who is taken off during a round can join no other team until no round is open, though his own may add him back.
- While a round is open, only a team's own members can add someone to it or take a teammate off. An organizer can still give an empty team its first member, or withdraw an invitation that hasn't been accepted.
- No two people, and no two teams, are given the same name. Case, spacing and invisible characters don't make a name different.
- A team that has sealed pledges always has a member, so an empty team has none to give away.

Results:
- A lot is kept exactly when its pledges cover its volume.
- There's one sealed round and then one rescue round. A closed round never reopens, and its pledges never change.
- A rescue round lasts at least an hour, unless every team with credit and a member has finished.
- A lot that's kept in the first round stays kept, at the same charges, and no rescue pledge on it is ever saved.
- A first-round pledge on a short lot stands through the rescue round.
- Covering the shortfall in the rescue round always saves a lot.
- Pledges on a removed lot return in full.
- On a kept lot the excess returns in proportion to the pledges, so the charges equal the volume kept.
- No team is charged more than it pledged, or more than its credit.

## Other rules that a user would notice
- Everything is counted in whole megabytes a day, and 1 GB is 1,000 MB. A lot's lines are read to the byte, added up and then rounded up, to at least 1 MB.
- A volume is in KB, MB, GB or TB. A bare number before a tab is in MB, unless another unit such as GiB, G, bytes or MB/s follows it, which is refused. So is a comma that doesn't divide thousands, as in `0,500 GB`.
- "per day", "a day" or `/day` after a volume belongs to it, in any letter case and with any colon that follows. The rest is the sample, whatever it says, but for the commas and bars that may follow any unit. A longer word, as in `a day-long` or `/day/report`, is the sample's.
- Otherwise a line is refused if its volume is followed by another period, whatever punctuation comes next. That's "hourly", "weekly" or "monthly", or else "per", "a", "an" or "/" and a unit of time, with or without a number. The unit may be short, the number may be a word, and a hyphen may join them, so `/s/7`, `per-hour` and `a two week` are refused. The refusal names the line, and says to write `/day` if those words are the sample's own.
- Any word with a digit in it counts as a number or an identifier, so lines with the statuses 200 and 500 are one lot, as are `Utf8Error` and `Base64Error`. So do UUIDs, email addresses, and any value of a field such as `user=`, `order_id=` or `session=`, even `created` or `expired`.
- An email address may have accented Latin letters, and may have an IP address as its host, as `root@10.0.0.1` does. `root@7` isn't one.
- A field counts as an id if it's named like `order_id`, `orderId` or `USERID`, but not just because it ends in those letters, as `PAID` does.
- Such a field's value runs to its closing quote, if it has one. Otherwise it ends at a space, or at any ASCII punctuation but `. - _ + @ : / \ = % ~ * $ #` and the apostrophe in a name such as `o'brien`. It also ends at any space or punctuation outside ASCII, and at a symbol before a word, but for the marks in `o’brien` and `ジョン・スミス`. It may be in such brackets or quotes, as in `user=「張三」`. One that's in ASCII and has a digit ends at any symbol, and at a word in a language without spaces, as in `id=123已支付`.
- Inside double quotes, JSON's escapes are read before a line's pattern is found. The pattern shows `\u6210` as 成, and `\t` or `\n` as it's written. A lot's examples stay as they were pasted, and so does what a selector is compared with.
- A number's sign, point, commas and unit are blanked with it. The unit may have µ in it, as the micro sign or the Greek letter.
- Spaces that pad a number or an identifier just inside brackets, or after a field's `=`, don't count. `<` and `>` are brackets only as a pair.
- A MAC address is one value. That's six pairs of hex digits, in either case, joined by colons or by hyphens.
- So is an IPv6 address that has a digit, in any standard form and with any zone, such as `%eth0`. `Db::add:42` is one, and `feed::54321` isn't. Names in a longer path, such as `app::db::e2e`, aren't taken for one.
- An IP address in brackets with a port is one value, as is `[::]:80`. Brackets with no port stay in the line.
- An auction has up to 50 selectors. Each has a name of up to 60 characters, unique in that auction as a team's is among teams, and a match of up to 200. Both are counted as they're typed, and neither may be blank.
- A match is compared with the whole sample, without its volume, and case counts. Both are first trimmed, and a run of spaces or tabs is one space, even after a backslash. `*` stands for any text, even none, and `?` for one character, which is one Unicode code point. A backslash makes the next character literal, and is refused if there's none.
- A selector that takes no line makes no lot, and is marked in the preview. Once bidding opens it plays no part, even in a lookup or in the numbers of the spreadsheet's Order. A copy of the auction still has it.
- The lines and the selectors are saved together, or not at all. Opening is refused if either has changed since the organizer saw it.
- A selector's lot is shown with its name and its match, in which a run of spaces or of stars is written as one. A lot says "except" with the numbers of just those lots that took a pasted line which fits its pattern or match, and never for an overlap that no pasted line shows.
- A line to look up may have 2,000 bytes. A bidder can pledge on its lot from there, unless that's already kept, and the manual says keep or remove. If an earlier release grouped that auction's lines differently, and a lot's examples show it, the answer comes with a warning.
- A line that's being looked up stays in its field when a round closes, and brings no notice about unsaved text.
- A draft's lots are made afresh from its lines and selectors when they're saved, when it's copied from an earlier auction, and when bidding opens. Until then, the list of auctions and its members' view show the lots that were last saved. If it has a line that's now refused, bidding can't open until that's mended.
- A paste may have up to 400 KB and make up to 500 lots, counted after the selectors, and a line may have up to 2,000 bytes. A lot keeps three of its lines as examples.
- Lines that haven't been saved aren't stored on the device, so the page asks before it's left or reloaded.
- A line such as `# Checkout` starts a section. A lot belongs to the section where it first appears.
- A person is on one team at most, and needn't accept a seat. A member may take a teammate off at any time, though not herself. The team's pledges stay, and he at once loses sight of them.
- During a round, an organizer may staff an empty team, even with herself, and may disable people.
- Withdrawing an invitation isn't taking someone off, so an organizer can do it during a round. If she invites the same address again, that's a new account, which may join another team. A rescue round doesn't wait for a team that's left empty.
- An address with a character outside ASCII is marked as a possible look-alike. So is a domain with `xn--`, which is how a browser's email field sends such a character. Someone with no team is shown no addresses, and an organizer is shown them all.
- A disabled person's name stays taken. The admins that the settings add are called Admin, Admin 2 and so on.
- A team can't be removed while it has members, or credit in any auction. Some storage may be left undivided.
- Each round closes at its deadline. An organizer can move that or close the round early, within the limits below. The rescue round's length is counted from when the first round really closes, and it's skipped if no lot is short.
- A deadline that's under three days away is given in whole hours, rounded down, and in its last hour in minutes.
- In its first hour, a rescue round can be closed only once every team that has credit and a member has said that it has finished. An invited or disabled member counts. The refusal names the teams that haven't, and says when the hour is up, in minutes and in UTC.
- A rescue round's deadline can never be moved into that hour. One that an earlier release opened has neither limit.
- Once bidding has opened, each member confirms her team's list before she first sets, changes or withdraws a pledge in that auction. The list has every name and address, invited and disabled people included. She needn't confirm to see the team's pledges, to change who is on it, or to say that it has finished.
- A confirmation is refused if a person, a name or an address on the list has changed since she saw it. It counts for her alone, and lasts through both rounds, through her team's later additions, and if she's taken off and added back. Pledges that an earlier release sealed stay.
- A team has one pledge on a lot in each round, which any of its members can change or withdraw. It may be more than the lot needs.
- If a colleague changes a pledge after a member has begun to type, "Seal pledge" and "Withdraw" both stop and tell her the new amount. Either works once she has answered "Keep mine" or "Use theirs". If she hasn't typed, her field follows the change.
- While a round is open, each team's bar shows what it has left. That's its credit, less its charges and what it has standing on short lots, so an excess that has come back counts. Sealed pledges aren't taken off, even for the team that made them, though "Free to pledge" on its card counts them.
- The total under the bars leaves out storage that wasn't divided. It includes a team that has finished or has no member, since that team may yet pledge.
- While a round is open, a lot whose shortfall is more than that total is marked "Out of reach" in its row, its details and a lookup. Each lot is judged alone, and pledges on a marked one are still accepted.
- In the rescue round, a lot's row shows what the team has standing on it, apart from its new pledge.
- A rescued lot's excess is shared by the pledges of both rounds.
- Each charge is within 1 MB of the team's exact share. It's rounded down and the fraction is carried to the next team, in the order of the manual's team accounts. Rounding is lot by lot, and doesn't even out across lots.
- A team can tell everyone that it has finished a round. That doesn't lock its pledges.
- The manual lists every part, but a section's figure draws only its 12 largest, and labels them by number alone. Its procedure lists the selectors in order. The parts list can be downloaded once the auction is settled, and its last columns are Name, Order and Except.
- An auction can be deleted only before bidding opens.
- If none of a team's members can sign in during a round, nobody can be added to it until the auction is settled. The organizer is warned before opening if they're all disabled.
