# Reviews

## 2027-01-09, of 7b8a9c8
I found five bugs. Four are in reading and grouping pasted lines, and one is in comparing names. I found none in the pledges, the charges, the secrecy or the "Out of reach" marks.

### What I tried
All of this was on the built server, by its calls and in Chromium, but for the hour's outage, which was a scene.
- Some 70 odd pastes, with selectors and lookups. Also a 395 KB paste of 3,787 lines, which previews in under a second.
- 500 lots, 40 teams and 6,600 pledges through both rounds, and a lot of a petabyte. The books balanced.
- Two colleagues sending 40 pledges at once, or editing the same one. Odd amounts, and withdrawing a pledge.
- A stranger, a member and an organizer asking for what isn't theirs. What an open page is sent as another team pledges, what it shows once its member is taken off, and a second person in the same browser.
- Two organizers editing one draft, and the credit changing while "Open bidding?" is being asked.
- Rounds closing under a lookup, a half-typed pledge and "Close this round now?".
- Killing the server during a round and across a deadline, a deadline in the year 9999, and formulas in the spreadsheet.

### Bugs, worst first
**1. A volume for another period is taken for a day's.**
- Input: the paste `5 GB per hour: queue full 1`. So too with `per hour;`, `an hour`, `hourly`, `a week` and `per 7 days`.
- Right: it's refused, as `5 GB per hour queue full 1` is. NOTES.md says that a volume for another period is refused.
- Seen: it's saved with no warning, as a lot of 5,000 MB a day with the pattern `per hour: queue full <*>`, and bidding opens on it. The real volume is 120,000 MB a day, so keeping it could overfill the store.

**2. Lines that differ in a word are one lot, if the word follows a field's value and certain Chinese or Japanese punctuation.**
- Input, where the last words mean "succeeded" and "failed":

      900 MB 支付 order_id=1001！成功
      20 MB 支付 order_id=1002！失败

- Right: two lots, of 900 MB and 20 MB, as there are with `，` in place of `！`. NOTES.md says that a value ends at Chinese or Japanese punctuation, and that lines which differ in an ordinary word stay in different lots.
- Seen: one lot of 920 MB, `支付 order_id=<*>`, so the failures can't be kept without paying for the successes. So too with `order_id=1？失败`, `user=bob【失败】` and `user=alice「失敗」`.

**3. A sample gains or loses text at its start, and the real line is then in no lot.**
- Input: the paste below. Once bidding has opened, look up `disk full 1`, `cache miss 1` and `| INFO | job 5 done`.

      50 MB a day disk full 1
      5 GB per day cache miss 1
      5 MB | INFO | job 5 done

- Right: each lookup gives its line's lot, or else the paste is refused. NOTES.md says that looking up a pasted line gives its lot, and "MB a day" is how the app itself writes a volume.
- Seen: each says "That line is in no lot." The patterns are `a day disk full <*>`, `per day cache miss <*>` and `INFO | job <*> done`. The same line pasted after `5 GB` and after `5 GB per day` makes two lots, and the selector `| WARN *` doesn't take `5 MB | WARN | job 5 done`. A `|` may be meant as a divider, but neither the page nor NOTES.md says so.

**4. A name in escaped quotes, as Docker's JSON logs write it, makes a lot for each person.**
- Input:

      100 MB {"log":"user=\"alice\" signed in"}
      100 MB {"log":"user=\"bob\" signed in"}

- Right: one lot of 200 MB, as there is without the inner quotes. SPEC.md joins lines that differ only in identifiers, and NOTES.md counts any value of `user=` as one.
- Seen: two lots, with patterns such as `{"log":"user=<*>"alice\" signed in"}`. Carol's line is in no lot. `{"log":"{\"user\":\"alice\"}"}` splits by name too.

**5. Some invisible characters make a name different.**
- Input: with `ann` already there, invite someone as `ann` followed by U+2800, which is a blank, or by the control character U+0001 or U+007F.
- Right: it's refused, as it is with U+200B. NOTES.md says that invisible characters don't make a name different.
- Seen: all three are accepted. It takes an organizer, and teammates still see the addresses.

### For the owner to decide
The program does each of these as README.md or NOTES.md allows, and each could hurt someone.
1. **Should an organizer's second account be able to take over a team?** She put "Sam", at `sam@examp1e.com`, on Red before opening, and the address wasn't marked. Ann confirmed the list and sealed 300 MB, which Sam read. Sam then took Ann off, withdrew her pledge and spent all 500 MB. An organizer can't put Ann back during the round.
2. **Should an organizer be able to spend the credit of a team that hasn't signed in yet?** During a round, she withdrew the invitation of Green's only member, seated herself, and spent its 100 MB.
3. **Should an organizer be able to keep a team from bidding?** She can close the first round seconds after opening it, with no team finished. And once she had disabled Blue's only member in the rescue round, his pledge was refused.
4. **Should an outage use up the rescue round?** The server went down a minute into an hour's round, and came back 61 minutes later. It settled the auction at once, for good.
5. **Should rounding even out across lots?** On each of 100 lots of 1 MB, Red pledged 10 MB and Blue 1 MB. Their exact shares come to 91 MB and 9 MB, but Red paid nothing and Blue paid all 100 MB, which was its whole credit. The fractions always go to the later team.
6. **Should a log's errors share a lot with its successes unless there's a selector?** `GET /pay 200` and `GET /pay 500` are one lot. So are `id=5:failed` and `id=6:ok`, and `ERROR` and `INFO` lines that have color codes. The other way about, `fluentd-bqzwt` and `fluentd-xkcdz` are two lots, as are `850 µs` and `1.2 ms`.
7. **Should a selector cover lines that nobody paid for?** With `900 MB GET /a 200`, `5 MB GET /b 500` and the selector `GET * 5??`, a lookup puts `GET /a 500` in the 5 MB lot, and the other lot says no "except".
8. **Should a bare number, a tab and a line that begins with GB, KB or TB be refused as unclear?** `250`, a tab and `GB order 5 placed` is read as 250,000 MB of `order <*> placed`.
