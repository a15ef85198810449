# Notes

## Open questions about the spec

None.

## Rules that must always hold

1. A minute counts as rest only if every computer that I was using has reported it, and none of
   them was active.
2. Nothing is counted twice: not a minute in which I used two computers, and not a report that was
   sent again. Both computers' presses count, so a remote desktop has to be counted at one end only.
3. A minute that one of my computers hasn't reported yet is marked unconfirmed, even if that computer
   was off. A period is confirmed exactly when it's over and no computer owes any of it.
4. What was recorded stays as it was: a report can't be withdrawn, and its minutes can't be deleted.
   Neither trying another layout nor rating a day changes a recorded minute, total or break. A reported
   minute only gets another layout if I ask for a correction, with `correct_history=true`.
5. Each keystroke is charged to the finger that pressed it, by the layout that its computer had at
   the time, and no effort goes missing from a total. Each stroke counts as just one of a key, a
   shortcut and a click, and its effort doesn't depend on which.
6. My coach sees daily totals and rest patterns, and nothing else. Until a day is confirmed, nothing
   that my coach is sent depends on which keys I pressed that day or how often, beyond which minutes
   were active. A computer's token only reports for that computer, and shows nothing of the others.
   Nothing that a coach or a computer is sent depends on my ratings.
7. What I typed is never stored: only how often each key was pressed in a minute. Nothing that's
   stored depends on the order in which a report lists its keys.
8. Each of a hand's ratings in a period is in exactly one of `sore`, `easy` and `left_out`, and only
   confirmed, fully tracked days are compared. A day on which I used a computer without a layout is
   never compared.
9. A day's `usual_effort`, `percent_of_usual` and `usual_confirmed` are the same whichever period I
   ask for. The first two are just what I'd get by hand from the totals in my own `/days`.
10. A replay never treats a key as unplaced if it had a finger when I pressed it.

## Other rules

**The diary**
- One server keeps one person's diary, so there's one owner.
- Weights, the time zone and a break's length apply to all of history, so that days can be compared.
- Only minutes that have ended by the server's clock can be reported or shown.
- Equal efforts are ranked by name, and equal stretches by time.

**Devices and their reports**
- A device's `since` can't be changed, and its name is never used again. Before its first report, it
  can be retired at its `since`, and added again under another name.
- A retired device can be given a new token, to send what it still owes. Retiring it again revokes that.
- Before a device has its first layout, all of its keys are unplaced.
- A report may overlap earlier ones if it agrees with them. If it doesn't, all of it is refused.
- A count of 0 is no activity. A press that weighs 0 is, so its day counts toward the usual effort.
- The hashes of reports that earlier releases kept under an `idempotency-key` are erased when the server
  starts. If that fails, it's logged, and they're gone within two days. Backups keep theirs.

**Days, breaks and stretches**
- A silence as long as a break ends a stretch, even if it's unconfirmed and so is neither rest nor a
  break. That stretch is marked unconfirmed, and later reports can only make it longer.
- A stretch counts whole, with all of its effort, in each day or period that it touches. That holds in
  `/strain` too, even if it runs on into a day that's left out. A break is also judged whole, but each
  day lists only its own part, which may be shorter than a break.
- A date that the time zone skipped is one of the seven before a day, and has no active minute.
  It's confirmed once it has passed.

**Coaches**
- A coach's rest patterns include `active_unconfirmed`, which tells that there's more than one
  computer, and the times of breaks and of the longest stretch.
- A coach may learn a single minute's totals: from a day with one active minute, or from the change in
  a confirmed day when I add a computer with an earlier `since`, move a retired one's end later or
  change the time zone.

**Ratings and comparisons**
- Rating something that isn't a date from 2000 on gets 400, and deleting its rating gets 404.
- A rating that a change of time zone puts after today is shown and paired, and can be deleted.
- A rating may be paired with a day before 2000, and `lag` doesn't count toward a view's 366 days.
- A layout that places no key counts as a layout, so its days are compared.
- A name whose presses weigh 0 isn't in `/strain`. One whose means only round to 0 is.

**Sizes**
- Names have 1 to 40 of a-z, 0-9, - and _. Times and dates are from 2000 to 2999. A weight is 0 to
  1,000, and a break's length is 1 to 240 minutes.
- A view covers at most 366 days, or 31 for the timeline, and a ranking at most 1,000 lines.
- A report has at most 4 MiB, 10,080 listed minutes, 1,000 names in a minute and 100,000 for a count.
- A device can report 10,000 different keys and shortcuts in all. A report that would add more is
  refused, and ones with only its earlier names are still taken.
- There can be 100 devices, counting the retired ones, 100 coaches and 1,000 layouts. A device can have
  1,000 switches of layout, and 1,000 separate reported spans, after which it has to fill a gap before
  it leaves another.
