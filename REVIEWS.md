# Reviews

## 2027-01-07, at 8dbfe7a

**No bug found.**

### Tried, through the built program

- 72 random diaries against a separate model, in all six views and as a coach: up to three devices,
  gaps, repeated reports, switches of layout, breaks of 1 to 240 minutes, clocks that change at
  midnight, and a skipped date. Each day was also asked for alone.
- The length of each day of 2026 in all 598 time zones. Today, later dates, 2000 and 2999.
- Odd key names, numbers, times and queries, and repeated or unknown fields. Typed text was refused,
  and reached neither the log nor the disk.
- A stranger, a coach and a device on the owner's routes, and 16 conflicting reports at once.
- Five kills during writes, a second server on the same data, and each data file halved or removed.
  The server either refused to start or had the same totals. Data from 3def3bc opens with its totals.
- A year of heavy typing on three computers, with 730 switches. Each view took about a second, and
  `/stretches?limit=1000` took two to three.

### For the owner to decide

These follow README.md or NOTES.md, but could hurt. I saw each one, with `qwerty` and the default
weights. The likeliest to mislead are first.

1. **Should `/strain` warn of unplaced keys?** A sore day had `{"e": 1000}` before its computer's
   first layout, and an easy day had `{"e": 10}` after it. The left hand's effort was 0 when sore and
   150 when easy, which is backwards. Nothing was left out, and the reply doesn't mention unplaced keys.
2. **Should your `usual_effort` be marked when it rests on an unconfirmed day?** The 1st was reported
   only up to 10:00, with `{"j": 1}`, and all of the 2nd was, with `{"j": 100}`. Asked for alone, the
   2nd is `confirmed` at 10,000 percent of usual, with no sign that the mean is incomplete.
3. **Should you be able to withdraw a wrong minute?** A stuck key's `{"j": 100000}` stays for good, and
   reporting that minute as idle gets 409. After that day, one with 20 times the real effort showed
   0 percent of usual.
4. **Should you be able to write off a lost computer's gap?** A laptop missed one minute on the 2nd, and
   reported later ones. Retiring it at the gap gets 409, so the 2nd stays unconfirmed. A coach never
   gets its totals, or either figure for the 3rd to the 9th. The only way out is to make up a report
   with a new token, which may record rest that you didn't have.
5. **Should a coach see a confirmed day change?** A laptop was added with an earlier `since`, and
   reported one minute of `{"left_ctrl+c": 1}`. The coach's totals for that day rose by one shortcut and
   60 on the left hand, which is that single minute's effort.
6. **Should a replay refuse a layout that lacks keys you used?** Under a layout with no keys,
   `{"left_ctrl+c": 10}` fell from 600 to 350. So an unfinished layout can look better, and only
   `unplaced_keys` hints at why.
7. **Are 1,000 switches of layout enough?** Switching twice a day uses them up in 500 days. The next
   gets 409, and so does removing an old one without `correct_history=true`. To go on, you have to
   retire the computer and add it under another name.

### Noticed

- The time zone rules are built into the program (tzdata 2026f), so a country's later change of clocks
  needs a new build. README.md doesn't say so.
- `/stretches` took 25 s for a year of 262,800 stretches with 20 devices active in each, the case that
  README.md says times out. No one person would type that way.

## 2027-01-07, a second review, at 1bbca1c

**One bug found.** I looked where the review above didn't. Its seven questions are still open.

### Bug: a report with an `idempotency-key` stores the order of its keys

It takes a computer that sends this common retry header, which README.md doesn't mention, and lists
keys as they were first pressed, as a plain dictionary of counts does.

- **Input.** Add `desk`, in service from 2026-12-01T00:00:00Z. With its token and the header
  `idempotency-key: r1`, post this to `/reports`:

      {"from":"2026-12-01T00:00:00Z","to":"2026-12-01T00:01:00Z","minutes":[{"at":"2026-12-01T00:00:00Z",
      "counts":{"h":1,"u":1,"n":1,"t":1,"e":1,"r":1,"2":1}}]}

  Stop the server, and start another on a copy of the data folder, with a different `OWNER_TOKEN`.
  There, give `desk` a new token, and get the seven keys from `/load`. Then send the report under `r1`
  in each of their 5,040 orders, with the rest of the body unchanged.
- **Right answer.** Every order gets the same reply. SPEC.md has counts "without the typed text", and
  rule 7 in NOTES.md says "What I typed is never stored: only how often each key was pressed in a
  minute."
- **What it did.** The order `hunter2` got 200, and the other 5,039 got 409 `key_reused`. So a word
  typed alone in a minute, such as a password, came back out of the stored data in one second. Without
  the header, all 5,040 got the same 200.
- **How far it goes.** The guesser needs the data folder, the owner's token or that device's, and has
  to guess the header's value and the body's format. `stet doc IDEMPOTENCY` says that such a key lasts
  a day. I didn't wait for that.

### Also tried, through the built program

- 518,400 one-minute reports from three computers at once, in 256 MB, with `/days` and `/replay`
  running, and then a kill. The counts were exact, and no confirmed day's totals or minutes changed.
- Writes that fail at a limit on file size, and their retries. A copy of the data taken while it was
  open, reached through a link. A new owner's token, and a proxy's headers with `HOSTS`.
- Repeats under an `idempotency-key` by another caller, and by a revoked one. `HEAD`, `OPTIONS` and odd
  paths as each kind of caller, floods of wrong tokens, and partial changes to the weights.
- 5,071 characters from real keyboard layouts, as key names. Capitals were refused, as were spaces,
  control characters and marks of direction, though README.md names only capitals.
- The length of each day from 2001 to 2024 in 16 awkward time zones, and reporting by the real clock
  as minutes end. I didn't try a real midnight, or a clock that's set back.
- Six 4 MiB reports at once, all six views at once, and 24 requests at once by a coach. With a mouse
  jiggler's single stretch of four years, `/days` took 1 to 3 s and `/stretches` 5 to 7.

### For the owner to decide

These follow README.md, but could mislead. I saw each one, with `qwerty` and the default weights.

8. **Should a replay change which shift you'd use?** `{"right_shift+e": 10}` cost 500, and 560 under
   `colemak`, where `e` is on the right hand and so pays `same_hand`. Someone who shifts with the other
   hand would press `left_shift+e` there, which costs 400. So a saving is shown as a loss.
9. **Should a confirmed ranking of stretches wait for the next morning's report?** The 1st was fully
   reported, with `{"j": 100}` at 09:00 and `{"j": 1}` at 23:59. `/stretches` for that day with
   `limit=1` showed the 09:00 stretch, and marked both it and the reply `confirmed`. Once the 2nd was
   reported, with `{"j": 500}` at 00:00, the same request showed the 23:59 stretch instead.
