// Compares the server with the slow, plain diary in src/model.tests.
import json
import random
import server/scenarios { Reply, TestClient, kill, start }
import ../main { with_server }
import ../model {
  Computer, Doing, Keyboard, Minute, Model, midnight, minutes_in, runs_where, world_size,
}
import ./helpers/replies { confirmations, spans_at }
import ./helpers/requests {
  add_coach, add_device, at, owner, report, retire, save_layouts, switch_layout,
}

with main

type Action =
  | send(Computer, Minute, Minute)
  | switch_to(Computer, Minute, Keyboard)
  | stop(Computer, Minute)
  | crash

type Actions = List<Action> where it.size <= 10

type ShortBreak = Int where 1 <= it <= 4

type Deeds = List<(Computer, Minute, Doing)> where it.size <= 20

fn time_of(minute: Int) -> Text {
  if minute < midnight {
    "02-28T23:{60 - midnight + minute}"
  } else {
    "00:{(minute - midnight).zero_pad(2)}"
  }
}

// Sends a report of what was really done from `from` up to `to`.
fn send_truth(
  edit diary: Model,
  client: TestClient,
  computer: Computer,
  from: Int,
  to: Int,
  deeds: Deeds,
) {
  var listed = List<(Text, Text)>(), done = Map<(Computer, Int), Doing>()
  for minute in from..to {
    doing = deeds.first_where(it => it.0 == computer and it.1 == minute)?.2 else :nothing
    done[(computer, minute)] = doing
    if doing is :typing { listed.push((time_of(minute), `{"s":3}`)) }
    if doing is :capitalizing { listed.push((time_of(minute), `{"left_shift+a":2}`)) }
    if doing is :cutting { listed.push((time_of(minute), `{"left_ctrl+x":1}`)) }
  }

  status = report(client, time_of(from), time_of(to), listed).status()
  if diary.until[Int(computer)] < world_size {
    expect status == 401
  } else if not diary.owes(computer, from) {
    expect status == 409
  } else {
    expect status == 200
    for key, doing in done { diary.reported[key] = doing }
  }
}

fn as_times(runs: [(Int, Int)]) -> List<(Text, Text)> {
  runs.map(((from, to)) => (at(time_of(from)), at(time_of(to))))
}

// The body of a reply for one day, with `fields` set to null.
fn with_nulls(day: Reply, fields: [Str]) -> Text {
  var body = copy day.body
  for field in fields {
    body = body.replace("\"{field}\":{day.json_at("days.0.{field}")}", "\"{field}\":null")
  }

  body
}

fn expect_agreement(diary: Model, coach: TestClient) {
  // The second day goes on, unreported, until 09:00.
  for (date, from, to) in [("2027-02-28", 0, midnight), ("2027-03-01", midnight, midnight + 540)] {
    day = owner().get("/days?from={date}&to={date}")
    minutes = minutes_in(from, to)
    expect day.int_at("days.0.minutes.active") == minutes.count(it => diary.is_active(it))
    expect day.int_at("days.0.minutes.rest") == minutes.count(it => diary.is_rest(it))
    expect day.int_at("days.0.minutes.unconfirmed")
      == minutes.count(it => diary.is_awaited(it) and not diary.is_active(it))
    expect day.int_at("days.0.minutes.active_unconfirmed")
      == minutes.count(it => diary.is_awaited(it) and diary.is_active(it))
    expect day.int_at("days.0.totals.effort")
      == minutes_in(from, min(to, world_size)).sum(it => diary.effort(it))
    expect day.int_at("days.0.totals.keys") == minutes.sum(it => diary.keys(it))
    expect day.int_at("days.0.totals.shortcuts") == minutes.sum(it => diary.shortcuts(it))
    expect spans_at(day, "days.0.breaks")
      == as_times(runs_where(from, min(to, world_size), it => diary.is_in_break(it)))

    is_confirmed = diary.is_confirmed(from, to)
    expect day.json_at("days.0.confirmed") == "{is_confirmed}"
    expect confirmations("from={date}&to={date}").all(it => it == "{is_confirmed}")
    expect owner().get("/stretches?from={date}&to={date}&limit=1").json_at("ranking_confirmed")
      == "{diary.is_ranking_confirmed(from, to)}"

    expect day.json_at("days.0.usual_confirmed") == "{diary.is_confirmed(0, from)}"

    var hidden = List<Str>()
    if not is_confirmed { hidden.push("totals") }
    if not diary.is_confirmed(0, from) and minutes_in(0, from).any(it => diary.is_active(it)) {
      hidden.extend(["usual_effort", "percent_of_usual"])
    }

    if not is_confirmed and minutes.any(it => diary.is_active(it)) {
      hidden.push("percent_of_usual")
    }

    expect coach.get("/days?from={date}&to={date}").body == with_nulls(day, hidden)
  }

  runs = runs_where(0, world_size, it => diary.is_in_stretch(it))
  hardest = runs.sorted_by(((from, to)) => -minutes_in(from, to).sum(it => diary.effort(it)))
  stretches = owner().get("/stretches")
  expect spans_at(stretches, "stretches") == as_times(hardest)
  for index, (from, to) in hardest {
    expect stretches.json_at("stretches.{index}.confirmed") == "{not diary.may_change(from, to)}"
  }

  expect owner().get("/replay?layout=colemak").int_at("proposed.totals.effort")
    == minutes_in(0, world_size).sum(it => diary.effort(it, :colemak))
}

fn compare_with_model(since: [Minute; 2], min_break: ShortBreak, deeds: Deeds, actions: Actions) {
  with_server(() => {
    save_layouts()
    _ = owner().patch("/settings", json.object().put("min_break_minutes", min_break).finish())
    clients = Computer.all.map(it => add_device(it.name, time_of(since[Int(it)])))
    coach = add_coach("kim")
    var diary = Model { since, min_break }
    for action in actions {
      match action {
        :send(computer, a, b) => {
          send_truth(edit diary, clients[Int(computer)], computer, min(a, b), max(a, b) + 1, deeds)
        }
        :switch_to(computer, from, keyboard) => {
          reply =
            switch_layout(computer.name, time_of(from), keyboard.name, "?correct_history=true")
          expect reply.status() == 200
          diary.switches[(computer, from)] = keyboard
        }
        :stop(computer, until) => {
          is_too_early = until < since[Int(computer)]
            or diary.reported.any(((by, minute), _) => by == computer and minute >= until)
          expect retire(computer.name, time_of(until)).status()
            == if is_too_early { 409 } else { 200 }
          if not is_too_early { diary.until[Int(computer)] = until }
        }
        :crash => {
          kill()
          start([])
        }
      }
    }

    expect_agreement(diary, coach)

    // Then each computer catches up, by sending everything again.
    for computer in Computer.all {
      send_truth(
        edit diary,
        clients[Int(computer)],
        computer,
        since[Int(computer)],
        world_size,
        deeds,
      )
      expect_agreement(diary, coach)
    }
  })
}

test "the server agrees with a plain diary" (
  since: [Minute; 2],
  min_break: ShortBreak,
  deeds: Deeds,
  actions: Actions,
) {
  set_time_limit(5m)
  compare_with_model(since, min_break, deeds, actions)
}

// Generated lists are mostly short, and seldom put two active minutes just a break apart.
test "the server agrees with a plain diary when much is going on" {
  set_time_limit(5m)
  var rng = random.new(each(0..24))
  since: [Minute; 2] = [rng.below(3), rng.below(8)]
  min_break = 1 + rng.below(4)
  deeds = List.filled_by(12, _ => {
    (
      Computer.all[rng.below(2)],
      Minute(rng.below(world_size)),
      Doing.all[rng.below(Doing.all.size)],
    )
  })

  actions = List.filled_by(10, _ => {
    (computer, minute) = (Computer.all[rng.below(2)], rng.below(world_size))
    match rng.below(16) {
      0 => Action.crash
      1 => :stop(computer, minute)
      2..=6 => :switch_to(computer, minute, Keyboard.all[rng.below(2)])
      else => :send(computer, minute, rng.below(world_size))
    }
  })

  compare_with_model(since, min_break, deeds, actions)
}
