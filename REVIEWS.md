# Reviews

## 2027-01-09, of 7b8a9c8
I found five bugs. Four are in reading and grouping pasted lines, and one is in comparing names. I found none in the pledges, the charges, the secrecy or the "Out of reach" marks.

### What I tried
All of this was on the built server, by its calls and in Chromium, but for the hour's outage, which was a scene.
- Some 70 odd pastes, with selectors and lookups. Also a 395 KB paste of 3,787 lines, which previews in under a second.
- 500 lots, 40 teams and 6,600 pledges through both rounds, and a lot of a petabyte. The books balanced.
- Two colleagues sending 40 pledges at once, or editing the same one. Odd amounts, and withdrawing a pledge.
- A stranger, a member and an organizer asking for what isn't theirs. What an open page is sent as another team pledges, what it shows once its member is taken off, and a second person in the same browser.
- Two organizers editing one draft, and the credit changing while "Open bidding?" is being asked.
- Rounds closing under a lookup, a half-typed pledge and "Close this round now?".
- Killing the server during a round and across a deadline, a deadline in the year 9999, and formulas in the spreadsheet.

### Bugs, worst first
**1. A volume for another period is taken for a day's.**
- Input: the paste `5 GB per hour: queue full 1`. So too with `per hour;`, `an hour`, `hourly`, `a week` and `per 7 days`.
- Right: it's refused, as `5 GB per hour queue full 1` is. NOTES.md says that a volume for another period is refused.
- Seen: it's saved with no warning, as a lot of 5,000 MB a day with the pattern `per hour: queue full <*>`, and bidding opens on it. The real volume is 120,000 MB a day, so keeping it could overfill the store.

**2. Lines that differ in a word are one lot, if the word follows a field's value and certain Chinese or Japanese punctuation.**
- Input, where the last words mean "succeeded" and "failed":

      900 MB 支付 order_id=1001！成功
      20 MB 支付 order_id=1002！失败

- Right: two lots, of 900 MB and 20 MB, as there are with `，` in place of `！`. NOTES.md says that a value ends at Chinese or Japanese punctuation, and that lines which differ in an ordinary word stay in different lots.
- Seen: one lot of 920 MB, `支付 order_id=<*>`, so the failures can't be kept without paying for the successes. So too with `order_id=1？失败`, `user=bob【失败】` and `user=alice「失敗」`.

**3. A sample gains or loses text at its start, and the real line is then in no lot.**
- Input: the paste below. Once bidding has opened, look up `disk full 1`, `cache miss 1` and `| INFO | job 5 done`.

      50 MB a day disk full 1
      5 GB per day cache miss 1
      5 MB | INFO | job 5 done

- Right: each lookup gives its line's lot, or else the paste is refused. NOTES.md says that looking up a pasted line gives its lot, and "MB a day" is how the app itself writes a volume.
- Seen: each says "That line is in no lot." The patterns are `a day disk full <*>`, `per day cache miss <*>` and `INFO | job <*> done`. The same line pasted after `5 GB` and after `5 GB per day` makes two lots, and the selector `| WARN *` doesn't take `5 MB | WARN | job 5 done`. A `|` may be meant as a divider, but neither the page nor NOTES.md says so.

**4. A name in escaped quotes, as Docker's JSON logs write it, makes a lot for each person.**
- Input:

      100 MB {"log":"user=\"alice\" signed in"}
      100 MB {"log":"user=\"bob\" signed in"}

- Right: one lot of 200 MB, as there is without the inner quotes. SPEC.md joins lines that differ only in identifiers, and NOTES.md counts any value of `user=` as one.
- Seen: two lots, with patterns such as `{"log":"user=<*>"alice\" signed in"}`. Carol's line is in no lot. `{"log":"{\"user\":\"alice\"}"}` splits by name too.

**5. Some invisible characters make a name different.**
- Input: with `ann` already there, invite someone as `ann` followed by U+2800, which is a blank, or by the control character U+0001 or U+007F.
- Right: it's refused, as it is with U+200B. NOTES.md says that invisible characters don't make a name different.
- Seen: all three are accepted. It takes an organizer, and teammates still see the addresses.

### For the owner to decide
The program does each of these as README.md or NOTES.md allows, and each could hurt someone.
1. **Should an organizer's second account be able to take over a team?** She put "Sam", at `sam@examp1e.com`, on Red before opening, and the address wasn't marked. Ann confirmed the list and sealed 300 MB, which Sam read. Sam then took Ann off, withdrew her pledge and spent all 500 MB. An organizer can't put Ann back during the round.
2. **Should an organizer be able to spend the credit of a team that hasn't signed in yet?** During a round, she withdrew the invitation of Green's only member, seated herself, and spent its 100 MB.
3. **Should an organizer be able to keep a team from bidding?** She can close the first round seconds after opening it, with no team finished. And once she had disabled Blue's only member in the rescue round, his pledge was refused.
4. **Should an outage use up the rescue round?** The server went down a minute into an hour's round, and came back 61 minutes later. It settled the auction at once, for good.
5. **Should rounding even out across lots?** On each of 100 lots of 1 MB, Red pledged 10 MB and Blue 1 MB. Their exact shares come to 91 MB and 9 MB, but Red paid nothing and Blue paid all 100 MB, which was its whole credit. The fractions always go to the later team.
6. **Should a log's errors share a lot with its successes unless there's a selector?** `GET /pay 200` and `GET /pay 500` are one lot. So are `id=5:failed` and `id=6:ok`, and `ERROR` and `INFO` lines that have color codes. The other way about, `fluentd-bqzwt` and `fluentd-xkcdz` are two lots, as are `850 µs` and `1.2 ms`.
7. **Should a selector cover lines that nobody paid for?** With `900 MB GET /a 200`, `5 MB GET /b 500` and the selector `GET * 5??`, a lookup puts `GET /a 500` in the 5 MB lot, and the other lot says no "except".
8. **Should a bare number, a tab and a line that begins with GB, KB or TB be refused as unclear?** `250`, a tab and `GB order 5 placed` is read as 250,000 MB of `order <*> placed`.

## 2027-01-09, second review, of 6c2543b
I looked where the first review didn't, and found five more bugs. One loses a colleague's pledge, three are in grouping lines, and one is in sections. The code hasn't changed since the first review, so its bugs are still open.

### What I tried
All of this was on the built server, by its calls and in Chromium.
- About 130 pastes, most of them in the formats of real loggers and spreadsheets. Also huge numbers in the preview, and saving a 399 KB paste twice.
- Printing manuals of 60 to 500 parts, a manual of 500 sections, and scrolling through 200 parts on a phone. No part was missing.
- Pledges typed in four locales, and deadlines in other time zones and at a change of the clocks.
- Going Back and Forward between two auctions with half-filled forms, and a half-typed pledge that's left for the next round or the next person.
- An unsaved paste while the server restarts, the session ends, or another organizer opens or deletes the auction. Teams changing under unsaved credit, and selectors reordered while someone else edits them. Nothing typed was lost without a notice.
- Inviting an address again or in another spelling, an organizer acting on an admin's invitation, two admins demoting each other at once, and a mail relay that's down.
- Upgrading from 2e928a5 during a rescue round, and a second server on the same data. The sealed pledge and the charges came through.
- 300 teams with 500 lots, where no call took a second.

### Bugs, worst first
**1. "Withdraw" removes a colleague's newer pledge that the dialog never showed.**
- Input: Ann and Al are on Red, which has 100 MB sealed on lot 1, a lot of 400 MB. Ann presses "Change" and types 150. Al raises the pledge to 400 MB. A few seconds later, Ann presses "Withdraw".
- Right: she's stopped and told of the change. That's what happens if she types 0 and presses "Seal pledge", which says "This changed to “400” while you were editing". README.md says that a pledge is accepted only if "no colleague has changed the pledge unseen".
- Seen: Al's 400 MB is withdrawn with no warning, and the lot that it would have kept has no pledge. Until then her dialog showed 150, and on a phone it covered the lot's row. So too if Red had no pledge when she opened the dialog.

**2. Lines that differ in a word are one lot, if the word has a JSON escape in it or before it.**
- Input: the paste below. The first two lines are what Python's `json.dumps` writes for 支付成功 and 支付失败, which mean that a payment succeeded and failed. The others are lines with tabs, as Docker's JSON logs write them.

      900 MB {"msg": "\u652f\u4ed8\u6210\u529f"}
      20 MB {"msg": "\u652f\u4ed8\u5931\u8d25"}
      900 MB {"log":"order_id=1001\tpaid\n"}
      20 MB {"log":"order_id=1002\tfailed\n"}

- Right: four lots, as there are when the characters and the tabs aren't escaped. NOTES.md says it must always hold that lines which differ in an ordinary word stay in different lots. Its lesser rules on digits and backslashes allow what's seen, but README.md's list of what can join lots gives no warning of it.
- Seen: each pair is one lot of 920 MB, with the patterns `{"msg": "\<*>\<*>\<*>\<*>"}` and `{"log":"order_id=<*>"}`. So the failures can't be kept without paying for the successes. `\u003cinfo\u003e` and `\u003cerror\u003e` are joined too, as are `order_id=1001 paid` and `order_id=1002 failed` if the space is U+00A0.

**3. A number that's padded to a width makes a different lot from one that fills it.**
- Input: these lines, in the kernel's format.

      10 MB [ 9999.123456] eth0: link up
      10 MB [10000.123456] eth0: link up

- Right: one lot of 20 MB. SPEC.md joins lines that differ only in numbers, and NOTES.md says that replacing one number with another never changes a line's lot.
- Seen: two lots, `[ <*>] <*>: link up` and `[<*>] <*>: link up`. If only the first is pasted, looking up the second says "That line is in no lot." So too with `( 5%)` and `(55%)`, and with `size=  512kB` and `size=10240kB`.

**4. Some names and addresses make a lot of their own.**
- Input: the paste below. A logfmt logger puts quotes around a value only when it needs them.

      10 MB level=info msg=login user=alice
      10 MB level=info msg=login user="Alice Smith"
      10 MB mail from=<root@localhost>
      10 MB mail from=<www@localhost>

- Right: two lots of 20 MB. NOTES.md counts any value of `user=` as an identifier, and email addresses too.
- Seen: each line makes a lot. With only `msg=login user=alice` pasted, a lookup finds the lot for `user=bob`, and none for `user="Bob Smith"`. `_a@example.com` is split from `a@example.com` too.

**5. Two sections become one if their headings begin with the same 80 bytes.**
- Input:

      # Payments: card authorization, capture, refunds and chargebacks, as logged in the EU region
      5 MB a
      # Payments: card authorization, capture, refunds and chargebacks, as logged in the US region
      6 MB b

- Right: two sections, or a refusal. NOTES.md says that a heading starts a section, and gives no limit on its length.
- Seen: it's saved with no warning, as one section whose name ends at "as logged in the". In Chinese, the cut comes after 26 characters.

### For the owner to decide
The program does each of these as README.md or NOTES.md allows, and each could hurt someone.
1. **Should a member be able to keep a newcomer off a rival's team?** During a round, Gus was invited for Green, which was empty. Bo added him to Blue first, and neither Gus nor the admin could undo that. Bo then took him off, and Gus couldn't join Green until no round was open.
2. **Should renaming a team change past manuals?** Red paid 100 MB in a settled auction. An organizer then swapped the names of Red and Blue, and its accounts said that Blue had paid.
3. **Should a bare number before a tab be refused if what follows looks like a volume?** With a column of row numbers, `2⇥5 GB⇥disk full 1` is read as 2 MB, where ⇥ is a tab. `5⇥ГБ⇥…`, `5⇥Go⇥…`, `5⇥(GB)⇥…` and `5⇥per hour⇥…` are each read as 5 MB a day. Apart from tabs, `500 Mb` is read as megabytes, though it may mean megabits.
4. **Should the spreadsheet give a match exactly?** It's for setting up the store's filters, but the matches `-- *` and `@cee: *` are written as `'-- *` and `'@cee: *`, so that they aren't run as formulas. A filter that's copied from there wouldn't match the lot's lines. Dropping every leading apostrophe isn't safe either, since a real one is written just as it is.
5. **Should the manual say what to do with a line that's in no lot?** Its procedure names only the parts to keep and to remove. Keeping all other lines could overfill the store, and removing them drops lines that a team meant to pay for, such as those of bugs 3 and 4.
6. **Should more formats be grouped by what they mean?** Kubernetes' `E0109 …` errors share a lot with its `I0109 …` lines if the rest is alike, and so do `valid_token=true` and `valid_token=false`. The other way about, `'user': 'alice'`, `user: alice` and `user_name=alice` each make a lot for each person.
7. **Should a long manual be searchable?** It has no search box, and a section of 100 parts draws only the rows in view, so the browser can't find the others' text. Printing has them all.
