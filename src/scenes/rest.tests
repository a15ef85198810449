// Which minutes are rest, in /timeline, and which rests are breaks, in /days.
import time
import ../main { with_server }
import ./helpers/diaries { set_up_desk }
import ./helpers/replies { refusal_in, segments }
import ./helpers/requests { add_device, at, december_days, one_key, owner, report, retire, today }

with main

test "minutes are unconfirmed until the last device has reported them" {
  with_server(() => {
    (desk, laptop) = (add_device("desk", "08:00"), add_device("laptop", "08:00"))
    _ = report(desk, "08:00", "09:00", [("08:10", one_key), ("08:11", one_key)])
    expect segments()
      == ["00:00 untracked", "08:00 unconfirmed?", "08:10 active?", "08:12 unconfirmed?"]

    _ = report(laptop, "08:00", "08:30", [("08:11", one_key), ("08:12", one_key)])
    expect segments()[1..] == ["08:00 rest", "08:10 active", "08:13 rest", "08:30 unconfirmed?"]
    timeline = owner().get("/timeline?{today}")
    expect timeline.json_at("minutes")
      == `{"active":3,"rest":27,"unconfirmed":30,"untracked":480,"active_unconfirmed":0}`
    expect timeline.int_at("unreported.size") == 1
    expect timeline.text_at("unreported.0.device") == "laptop"
    expect timeline.text_at("unreported.0.spans.0.from") == at("08:30")

    _ = retire("laptop", "08:40")
    expect segments()[4..] == ["08:30 unconfirmed?", "08:40 rest"]
  })
}

test "a timeline covers 1 to 31 days" {
  with_server(() => {
    _ = set_up_desk()
    expect owner().get("/timeline?{december_days(1, 31)}").status() == 200
    expect refusal_in(owner().get("/timeline?from=2026-11-30&to=2026-12-31"))
      == "400 period_too_long"
    expect refusal_in(owner().get("/timeline?{december_days(2, 1)}")) == "400 empty_period"
  })
}

test "a break is real only if it's one on every device" {
  with_server(() => {
    (desk, laptop) = (add_device("desk", "08:00"), add_device("laptop", "08:00"))
    _ = report(desk, "08:00", "09:00", [("08:00", one_key), ("08:08", one_key), ("08:30", one_key)])
    expect owner().get("/days?{today}").int_at("days.0.breaks.size") == 0

    _ = report(laptop, "08:00", "08:35", [("08:04", one_key)])
    day = owner().get("/days?{today}")
    expect day.json_at("days.0.breaks")
      == `[{"from":"2027-03-01T08:09:00Z","to":"2027-03-01T08:30:00Z","minutes":21}]`
    expect day.int_at("days.0.longest_stretch.minutes") == 9
    expect day.json_at("days.0.confirmed") == "false"
  })
}

// One key in every fourth minute from `from`, which is close enough to make a single stretch.
fn steady_typing(from: Str, presses: Int) -> List<(Text, Text)> {
  start = time.parse_moment(at(from)) else panic("not a time")
  List.filled_by(presses, index => (copy "{start + 4m * index}"[5..16], copy one_key))
}

test "midnight cuts neither a stretch nor a break short" {
  with_server(() => {
    desk = add_device("desk", "02-25T00:00")
    pause: List<(Text, Text)> = [("02-25T23:56", copy one_key), ("02-26T00:02", copy one_key)]
    all_night = steady_typing("02-26T14:00", 600)
    expect report(desk, "02-25T00:00", "09:00", pause + all_night).status() == 200

    expect owner().get("/days?from=2027-02-25&to=2027-02-25").int_at("days.0.breaks.1.minutes") == 3
    for date in ["2027-02-26", "2027-02-27", "2027-02-28"] {
      day = owner().get("/days?from={date}&to={date}")
      expect day.int_at("days.0.longest_stretch.minutes") == 2397
      expect day.json_at("days.0.longest_stretch.confirmed") == "true"
      expect day.json_at("days.0.confirmed") == "true"
    }
  })
}
