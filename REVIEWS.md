# Reviews

## 2027-01-07, at 8dbfe7a

**No bug found.**

### Tried, through the built program

- 72 random diaries against a separate model, in all six views and as a coach: up to three devices,
  gaps, repeated reports, switches of layout, breaks of 1 to 240 minutes, clocks that change at
  midnight, and a skipped date. Each day was also asked for alone.
- The length of each day of 2026 in all 598 time zones. Today, later dates, 2000 and 2999.
- Odd key names, numbers, times and queries, and repeated or unknown fields. Typed text was refused,
  and reached neither the log nor the disk.
- A stranger, a coach and a device on the owner's routes, and 16 conflicting reports at once.
- Five kills during writes, a second server on the same data, and each data file halved or removed.
  The server either refused to start or had the same totals. Data from 3def3bc opens with its totals.
- A year of heavy typing on three computers, with 730 switches. Each view took about a second, and
  `/stretches?limit=1000` took two to three.

### For the owner to decide

These follow README.md or NOTES.md, but could hurt. I saw each one, with `qwerty` and the default
weights. The likeliest to mislead are first.

1. **Should `/strain` warn of unplaced keys?** A sore day had `{"e": 1000}` before its computer's
   first layout, and an easy day had `{"e": 10}` after it. The left hand's effort was 0 when sore and
   150 when easy, which is backwards. Nothing was left out, and the reply doesn't mention unplaced keys.
2. **Should your `usual_effort` be marked when it rests on an unconfirmed day?** The 1st was reported
   only up to 10:00, with `{"j": 1}`, and all of the 2nd was, with `{"j": 100}`. Asked for alone, the
   2nd is `confirmed` at 10,000 percent of usual, with no sign that the mean is incomplete.
3. **Should you be able to withdraw a wrong minute?** A stuck key's `{"j": 100000}` stays for good, and
   reporting that minute as idle gets 409. After that day, one with 20 times the real effort showed
   0 percent of usual.
4. **Should you be able to write off a lost computer's gap?** A laptop missed one minute on the 2nd, and
   reported later ones. Retiring it at the gap gets 409, so the 2nd stays unconfirmed. A coach never
   gets its totals, or either figure for the 3rd to the 9th. The only way out is to make up a report
   with a new token, which may record rest that you didn't have.
5. **Should a coach see a confirmed day change?** A laptop was added with an earlier `since`, and
   reported one minute of `{"left_ctrl+c": 1}`. The coach's totals for that day rose by one shortcut and
   60 on the left hand, which is that single minute's effort.
6. **Should a replay refuse a layout that lacks keys you used?** Under a layout with no keys,
   `{"left_ctrl+c": 10}` fell from 600 to 350. So an unfinished layout can look better, and only
   `unplaced_keys` hints at why.
7. **Are 1,000 switches of layout enough?** Switching twice a day uses them up in 500 days. The next
   gets 409, and so does removing an old one without `correct_history=true`. To go on, you have to
   retire the computer and add it under another name.

### Noticed

- The time zone rules are built into the program (tzdata 2026f), so a country's later change of clocks
  needs a new build. README.md doesn't say so.
- `/stretches` took 25 s for a year of 262,800 stretches with 20 devices active in each, the case that
  README.md says times out. No one person would type that way.
