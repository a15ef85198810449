# Typing Load Diary

This is an HTTP service that shows a programmer with sore hands where the strain comes from. Each of
your computers posts per-minute counts of keys, shortcuts and clicks, and never the text. The service
works out the effort for each finger, from the keyboard layout that you had and your own weights. It
finds the real breaks across all of the computers, and ranks the shortcuts and unbroken stretches that
cost the most.

You can replay the past under another layout, and give a coach a token that shows only daily totals and
rest patterns. If you rate each hand daily, it also shows what the sore days have in common.

The program that counts the keys on each computer isn't part of this project. The main rules about rest,
effort and privacy are proved, and [the last section](#whats-proved-and-whats-tested) says how far that goes.

## Running it

You need `stet`, `openssl` and `curl` 7.82 or later. Run these commands in one shell, in the project's
folder. The first ones build the server, start it on an empty trial diary, and wait until it answers.

```sh
stet build
export OWNER_TOKEN=$(openssl rand -hex 16)
DATA=$(mktemp -d) tmp/main > trial.log 2>&1 &
curl -fs --retry 30 --retry-delay 1 --retry-connrefused 127.0.0.1:8080/healthz > /dev/null ||
  echo "The server didn't start. See trial.log."
```

Next, save two layouts, add a computer, and say which layout it has. The computer gets its own token.

```sh
owner() { curl -sS -H "Authorization: Bearer $OWNER_TOKEN" "127.0.0.1:8080$@"; echo; }
desk() { curl -sS -H "Authorization: Bearer $DESK_TOKEN" "127.0.0.1:8080$@"; echo; }

owner /layouts/qwerty -f -X PUT --json @layouts/qwerty.json > /dev/null
owner /layouts/colemak -f -X PUT --json @layouts/colemak.json > /dev/null
DESK_TOKEN=$(owner /devices -f --json '{"name": "desk", "since": "2027-01-04T09:00:00Z"}' |
  sed 's/.*"token":"\([^"]*\)".*/\1/')
owner /devices/desk/layouts/2027-01-04T09:00:00Z -f -X PUT --json '{"layout": "qwerty"}' > /dev/null
```

Now the computer accounts for an hour, and you ask about that day. The minutes that a report doesn't
list were idle.

```sh
desk /reports --json '{
  "from": "2027-01-04T09:00:00Z", "to": "2027-01-04T10:00:00Z", "minutes": [
    {"at": "2027-01-04T09:10:00Z", "counts": {"e": 40, "t": 31, "left_ctrl+c": 6}},
    {"at": "2027-01-04T09:12:00Z", "counts": {"e": 12, "left_click": 9}}]}'
owner '/days?from=2027-01-04&to=2027-01-04'
```

The report gets `{"new_active_minutes":2}`. This is the day, with line breaks added:

```json
{"time_zone": "UTC", "min_break_minutes": 5, "days": [{
  "date": "2027-01-04", "confirmed": false,
  "totals": {"effort": 1709, "left_hand": 1574, "right_hand": 135, "unplaced": 0,
             "keys": 83, "shortcuts": 6, "clicks": 9},
  "usual_effort": null, "percent_of_usual": null, "usual_confirmed": true,
  "minutes": {"active": 2, "rest": 58, "unconfirmed": 840, "untracked": 540, "active_unconfirmed": 0},
  "longest_stretch": {"from": "2027-01-04T09:10:00Z", "to": "2027-01-04T09:13:00Z", "minutes": 3,
                      "confirmed": true},
  "breaks": [{"from": "2027-01-04T09:00:00Z", "to": "2027-01-04T09:10:00Z", "minutes": 10},
             {"from": "2027-01-04T09:13:00Z", "to": "2027-01-04T10:00:00Z", "minutes": 47}],
  "soreness": null}]}
```

Effort is a sum of weights, so it's for comparing one hand, key or day with another. Here the left hand
did 1,574 of 1,709. The pause at 09:11 was too short for a break, so the two active minutes make one
stretch of three.

The day isn't confirmed, because the desk hasn't reported the 840 minutes from 10:00 to midnight. You
may have been typing then, so they don't count as rest. The 540 before 09:00 are untracked, since no
computer was in service yet, and nothing is owed for them.

Last, ask where the effort came from, and what it would have been on Colemak.

```sh
owner '/load?from=2027-01-04&to=2027-01-04'
owner '/replay?layout=colemak&from=2027-01-04&to=2027-01-04'
```

These are parts of the two replies. The left middle finger did half of the work, mostly on `e`.

```json
{"load": {"fingers": [{"name": "left_middle", "count": 58, "effort": 870, "percent": 50.9}],
          "shortcuts": [{"name": "left_ctrl+c", "count": 6, "effort": 360, "percent": 21.1}],
          "keys": [{"name": "e", "count": 52, "effort": 780, "percent": 45.6}]}}
```

Colemak would have saved 332.

```json
{"change": -332, "days": [{"date": "2027-01-04", "recorded": 1709, "proposed": 1377}]}
```

When you're done, `kill $!` stops the server. For a real diary, keep your `OWNER_TOKEN`, and set `DATA`
to a folder that will last, or leave it out to use data/. The server listens on `HOST`:`PORT`
(127.0.0.1:8080). To reach it from other computers, put it behind a proxy that does TLS, and list its
names in `HOSTS`.

## Routes

Every route but `GET /healthz` takes a bearer token, which is the owner's unless it says otherwise.

| Route | What it does |
|-|-|
| `POST /reports` | **A device's token.** Accounts for the minutes from `from` up to `to`. It's safe to send again, and ignores any `idempotency-key` header |
| `GET /device` | **A device's token.** Shows that device, with the spans that it has reported |
| `GET /days` | **The owner's or a coach's token.** Each day's totals, how its effort compares with the usual, its minutes, breaks and longest stretch, and its `soreness` if it's rated. For a coach, `soreness` is always `null`, and so is `totals` whenever the day's `confirmed` is false |
| `GET /load` | Effort by finger, device, shortcut and key, largest first |
| `GET /stretches` | Unbroken stretches by effort, each with its costliest shortcuts |
| `GET /timeline` | Which minutes were active, rest or unconfirmed, and what each device has yet to report |
| `GET /replay?layout=NAME` | The load as recorded and as it would have been. Add `device=NAME` to change only one. It's refused if the layout is unfinished, as below |
| `PUT`, `DELETE /soreness/:date` | Rates a day up to today with `{"left"?, "right"?}`, from 0 to 10 and for at least one hand. It replaces that date's whole rating |
| `GET /strain?hand=left` | Compares that hand's sore days with its easy ones, as below |
| `GET`, `POST /devices` | Lists devices, or adds `{"name", "since"?}` and shows its token once |
| `POST /devices/:name/token` | Replaces a device's token |
| `POST /devices/:name/retire` | Takes `{"until"?}`. Stops waiting for its reports from then on, and revokes its token. Without `until`, it's retired now, or keeps the end that it has |
| `PUT`, `DELETE /devices/:name/layouts/:from` | Sets `{"layout"}` from a time on. If that affects reported minutes, it takes `?correct_history=true` |
| `GET /layouts`; `GET`, `PUT`, `DELETE /layouts/:name` | Layouts, as in layouts/qwerty.json. One that a device has or had can't change |
| `GET`, `PATCH /weights` | The weights below |
| `GET`, `PATCH /settings` | `time_zone` (UTC) and `min_break_minutes` (5) |
| `GET`, `POST /coaches`; `DELETE /coaches/:name` | Lists coaches, adds `{"name"}` and shows the token once, or revokes it |

The six views take the dates `from` and `to`, which are both included, and default to the last seven
days. Rankings take a `limit` (20). Times are whole minutes in RFC 3339, and a span doesn't include
its `to`. A refusal looks like `{"error": "already_reported", "message": "…"}`.

**Names in `counts`.** A key is named for what it types, and not for where it is: one character that
isn't a capital, or a name that's listed in src/strokes.stet, such as `space`, `f5` or `left_click`.
A shortcut has its modifiers first, as in `left_ctrl+left_shift+t`, and a capital is `left_shift+a`.
Name a shifted symbol that way too, as in `left_shift+9`: the sample layouts don't place `(`. Count
each press under one name only.

**Keys, shortcuts and clicks.** With no modifier, a stroke is a click if it's a mouse button, and
otherwise a key. One character with nothing but shifts held is a key too, and is ranked under its full
name, so `left_shift+a` is apart from `a`. Any other stroke with a modifier is a shortcut, such as
`left_shift+tab` or `left_ctrl+left_click`.

**Effort.** A press costs the weight of its finger (`fingers`) plus that of its `reach`, or
`unplaced` if the layout lacks the key. A mouse button adds `click`. A shortcut or a capital is a
press of each of its keys, where each modifier adds `held`, and also `same_hand` if that hand presses
the last key too.

**Minutes.** A minute is `active` if any device counted something, and `rest` if every device in
service has reported it idle. Otherwise it's `unconfirmed`, or `untracked` if no device was in
service. An active minute that still awaits another device is also counted in `active_unconfirmed`.
A break is at least `min_break_minutes` of rest in a row, and a stretch is activity with no pause
that long. A day or a period is `confirmed` once it's over and fully reported. So is a stretch, once
that's also true of a break's length on either side of it.

A confirmed day may still gain a break at midnight, once the other side of that rest is reported.
Likewise, a stretch that runs past midnight may still overtake the others. So `/stretches` also has
`ranking_confirmed`, which is true exactly when the period is confirmed and so is every stretch that
touches it, even one that `limit` cuts.

**Replays.** A replay gets 409 `missing_keys` if the proposed layout lacks a key that was pressed in
the period, on a computer being changed, and that had a finger then. Modifiers and mouse buttons are
keys here. The `message` names the missing keys, or the first 20 by name. A key that was unplaced when
it was pressed causes no refusal, and any other refusal comes first.

## A day beside your usual

Each day in `/days` has two figures that show whether it was far above what your hands are used to.

- `usual_effort` is the mean of `totals.effort` over those of the seven days just before it that have
  an active minute, so a weekend doesn't pull it down. It's rounded to one decimal place, halves up,
  and is `null` if none of the seven has one.
- `percent_of_usual` is the day's own `totals.effort`, as a percentage of that mean before rounding.
  It's a whole number, halves up, and is `null` if there's no mean or the mean is exactly 0.

So after a week whose only typing was days of 200, 225, 300 and 100, a day of 500 has
`"usual_effort": 206.3` and `"percent_of_usual": 242`.

The seven days are those of your time zone. They may lie before `from`, and don't count toward the
limit of 366 days. Today and later dates go by what has been reported so far, and both figures follow
later reports, corrections and weights. So each day also has `usual_confirmed`, which is true exactly
when all seven days before it are confirmed, active or not. Until then, the mean may be incomplete.

**A coach** gets the same figures, unless they'd give away the effort of a day that has an active
minute and isn't confirmed. Such a day's own `percent_of_usual` is `null` for a coach, and so are
both figures of the seven days after it, until it's confirmed. There's no stand-in for them, so that
you and a coach never see different numbers for one day. `usual_confirmed` is always the same for both.

## Comparing sore days with easy ones

To go on with the example above, the desk reports up to the end of the 6th, and you rate three days.

```sh
desk /reports --json '{
  "from": "2027-01-04T10:00:00Z", "to": "2027-01-07T00:00:00Z", "minutes": [
    {"at": "2027-01-05T09:00:00Z", "counts": {"e": 10}},
    {"at": "2027-01-06T09:00:00Z", "counts": {"e": 10, "left_ctrl+c": 5}},
    {"at": "2027-01-06T09:03:00Z", "counts": {"left_ctrl+k": 4, "left_shift+a": 1}}]}'
owner /soreness/2027-01-04 -X PUT --json '{"left": 8}'
owner /soreness/2027-01-05 -X PUT --json '{"left": 1, "right": 5}'
owner /soreness/2027-01-06 -X PUT --json '{"left": 7, "right": 0}'
owner '/strain?hand=left&from=2027-01-04&to=2027-01-06&limit=1'
```

The last reply points to the left pinky and `left_ctrl+c`. It leaves out the 4th, since no computer
was in service before 09:00 that day.

```json
{"from": "2027-01-04", "to": "2027-01-06",
 "left_out": [{"date": "2027-01-04", "reason": "untracked"}],
 "sore": {"dates": ["2027-01-06"], "effort": 649.0, "unplaced": 0.0,
          "active_minutes": 2.0, "breaks": 2.0, "longest_stretch": 4.0},
 "easy": {"dates": ["2027-01-05"], "effort": 150.0, "unplaced": 0.0,
          "active_minutes": 1.0, "breaks": 2.0, "longest_stretch": 1.0},
 "fingers": [{"name": "left_pinky", "sore": 424.0, "easy": 0.0, "difference": 424.0},
             {"name": "left_middle", "sore": 225.0, "easy": 150.0, "difference": 75.0}],
 "devices": [{"name": "desk", "sore": 649.0, "easy": 150.0, "difference": 499.0}],
 "shortcuts": [{"name": "left_ctrl+c", "sore": 300.0, "easy": 0.0, "difference": 300.0}],
 "keys": [{"name": "left_shift+a", "sore": 59.0, "easy": 0.0, "difference": 59.0}]}
```

**A difference suggests a cause, and doesn't prove it.** The sore days may have something else in
common, and a few days can differ by chance.

**Groups.** `hand` is `left` or `right`. Each of its ratings in the period is paired with the day
that's `lag` days earlier (0 to 7, default 0), as pain often comes later. The rating is left out if
that day is `unconfirmed`, or else if any of its minutes is `untracked`, or else for `no_layout` if a
computer was active that day in a minute when it had no layout. The rest are sore if they're at least
`sore_from` (1 to 10, default 4), and otherwise easy. The reply has the ratings' own dates.

**Means.** A group's figures are means over its paired days of what `/days` shows: that hand's
effort, the `unplaced` effort, the active minutes, the number of breaks, and the longest stretch's
minutes (0 if there's none). Every mean is rounded to one decimal place, halves up. An empty group's
are `null`, and then nothing is ranked.

**Rankings.** A line has the mean effort that its name put on that hand in each group, and is listed
if it put any. So a two-handed shortcut or capital is split, each modifier taking its extras with it,
and unplaced keys count for neither hand. Lines are ranked by `difference`, which is the rounded
`sore` less the rounded `easy`, and then by name. `limit` cuts only `shortcuts` and `keys`, which has
the clicks too.

## Limits

- A replay keeps the shift that you pressed, even if its letter changes hands. So a capital may pay
  `same_hand` there, though you'd have used the other shift.
- A lost computer's gap between two reports stays unconfirmed, since a computer can't be retired before
  its last reported minute.
- The time zone rules are built in, so a later change to a country's clocks needs a new build.
- Each view of a year's typing takes about a second. `/stretches` ranks a year of 262,800 stretches in a
  few seconds, with up to 99 more devices idle. Its time grows with the devices that were active in each
  stretch, so it times out if 20 were active in every one of those, and then needs a shorter period.

## What's proved, and what's tested

A rule that's proved holds for every diary, and `stet prove` checks that. One that's only tested has
been tried on examples, by `stet test --scripts`. In short, these are proved:

- A minute is rest only if every computer in service has reported it idle, and no minute counts twice.
- Each stroke is priced by the layout that its computer had then, and no effort goes missing.
- Recorded counts never change, and trying a layout saves nothing.
- Only confirmed, fully tracked days are compared as sore or easy.
- A reply of `/days` tells a coach only rest patterns and the totals of confirmed days.

Most rankings and percentages are only tested. So is the refusal of typed text, and which caller a token
stands for.

### The limits of the proofs

The proofs trust the store to read and write correctly. They say nothing of timing, or of a request
that panics. They also leave out three jobs that all of the views share, which are only tested:

- A request is read, with its defaults, and is refused only when it should be.
- The dates and minutes of a day or a period are worked out from the time zone, with its changes of the
  clocks. So is whether it's over, by what time it is.
- A view asks the proved code about the right minutes, and copies the answers into its reply.

### Subject by subject

**Reports.** It's proved that a report's minutes pass their checks exactly when they're well formed, have
ended, were in the device's time in service, agree with what's recorded and don't leave too many gaps.
Just those minutes are then marked as reported, with just the counts that were sent, and with a
shortcut's spellings added together.

It's only tested which names are keys, that a device's different names are limited, and that a report
which passes is saved and outlasts a crash. It's also only tested that no byte on the disk depends on the
order of a report's keys, that its `idempotency-key` is ignored, and that what earlier releases kept under
one is erased.

**History.** It's proved that no route changes or removes recorded counts, adds any to a reported minute,
or makes one unreported. None gives a reported minute another layout unless a correction is asked for. A
replay can't save anything. A change to the ratings changes no counts, device, layout, weight or setting,
and minutes, totals and breaks are worked out from those alone.

It's checked on every change that a layout in use stays as it is, and that a device's layouts exist. That
it takes `correct_history=true` to ask for a correction is only tested.

**Minutes.** It's proved that a minute is just one of active, rest, unconfirmed and untracked, however many
devices were used in it. It's rest exactly when some device was in service, each one in service has
reported it, and none was active. It's awaited exactly when a device in service hasn't reported it. A day
or a period is confirmed exactly when it's over and has no awaited minute. That nothing else holds up a
period relies on each device's reports being stored joined end to end, and recording a report is proved to
keep them so.

The minutes that each day shows are only tested. So are the timeline's segments, and what adding or
retiring a device does to its time in service.

**Breaks and stretches.** It's proved that every break is all rest and long enough, and that none is
missed, cut short, split or listed twice. Every active minute is in a stretch, no stretch has a pause as
long as a break, and two stretches are at least a break apart. A stretch is confirmed exactly when it and a
break's length on either side have passed and been reported.

It's only tested that they're found with your `min_break_minutes`, and far enough past midnight. So are
the breaks and the longest stretch that each day shows, and `ranking_confirmed`.

**Effort.** It's proved that each stored stroke is priced as "Effort" above says, under the layout that its
device had in that minute, and is counted in just one of `keys`, `shortcuts` and `clicks`. The effort and
the count for each finger, hand, key, shortcut and device are the sums of those. The strokes add up to the
total, and so do the devices. So do the fingers, or the hands, along with the unplaced keys.

It's only tested which weight and hand belong to a finger, which weight to a reach, and which strokes are
keys, shortcuts or clicks. So are the rankings, the percentages and the list of unplaced keys.

**Replays.** It's proved that a replay prices the same strokes, and changes only the layout. If it passes
its other checks, it's refused exactly when its layout lacks a key that had a finger in a stored minute of
the period, on a device being changed.

That refusal's status and message are only tested, and so is that a replay takes the layout that you named.

**The usual effort.** It's proved that each `usual_effort` in your own `/days` follows from the strokes
stored for the seven days before, and each `percent_of_usual` from that mean and the day's `totals.effort`.
Both are rounded, or `null`, as "A day beside your usual" says. For you and for a coach, `usual_confirmed`
is true exactly when all seven days are confirmed. None of these depends on the period that you ask for.

It's only tested that a coach gets your figures wherever they aren't hidden.

**Comparisons.** It's proved that each of the hand's ratings between the reply's `from` and `to` is in
exactly one of `sore`, `easy` and `left_out`, as "Groups" above says, and that no other date is. So only
confirmed, fully tracked days are compared, and never one on which a computer was used without a layout.
A group's effort on a hand, for each finger, device, shortcut and key, is that of the strokes stored for
its paired days. A mean is rounded halves up, a line's `difference` is its `sore` less its `easy`, and the
largest is first.

Saving and removing a rating are only tested. So are the order of dates, which total and how many days go
into each mean, which names are listed and in which ranking, ties, and `limit`.

**A coach.** It's proved that all a coach can learn from one reply of `/days` is your time zone, the length
of a break, whether each minute had a device in service, active or awaited, and the totals of each
confirmed day in the period and the week before it. Nothing else about your keys, devices, layouts, weights
or ratings changes that reply. But if a confirmed day's totals change later, a coach who saw both replies
learns the difference.

It's only tested that `/days` tells a coach from the owner.

**Tokens.** It's proved that every route asks for the owner, except `/days`, `/device`, `/reports` and
`/healthz`, of which only `/reports` can save. A device can report only its own minutes, nobody else can
report them, and `/device` shows only what's stored for that device.

It's checked on every change that only the owner does anything but report. It's only tested which caller
a token stands for, that no other token passes for the owner's, and who may call `/days`, `/device` and
`/reports`. That nothing else gives anything away to a coach or a device is tested too, by comparing the
server's replies on every route for two diaries.

### Other tests

The tests also compare the server with plain models, race its writes and fail its disk. They run the built
program on this page's examples, at its limits, and on a year of typing.
