#!/usr/bin/env python3
"""Runs the built server on a year with the most stretches and the most computers that there can be."""
import json
import pathlib

from client import DAY, add_device, call, get_in_time, rate, report, stamp, start_server

FIRST = (366 + 365) * DAY
END = FIRST + 365 * DAY
YEAR = "from=2026-01-01&to=2026-12-31"
QWERTY = json.loads((pathlib.Path(__file__).parent / "../layouts/qwerty.json").read_text())


def record_every_second_minute():
    call("PATCH", "/settings", {"min_break_minutes": 1})
    call("PUT", "/layouts/home", QWERTY)
    token = add_device("desk", FIRST)
    for start in range(FIRST, END, 5 * DAY):
        report(token, start, start + 5 * DAY, range(start, start + 5 * DAY, 2), {"e": 1})


def check_idle_all_year():
    alone = get_in_time(f"/stretches?{YEAR}")
    assert alone["count"] == 262_800 and alone["confirmed"]
    for number in range(99):
        report(add_device(f"idle-{number}", FIRST), FIRST, END, [], {})

    assert get_in_time(f"/stretches?{YEAR}") == alone

    for number, start in enumerate(range(FIRST, END, DAY)):
        rate(start, number % 11)

    strain = get_in_time(f"/strain?{YEAR}&hand=left")
    assert strain["sore"]["breaks"] == strain["easy"]["breaks"] == DAY // 2 and not strain["left_out"]


def check_nearly_idle():
    """Each of the others is used in one stretch a day, and has its own way of being away otherwise."""
    efforts = dict.fromkeys(range(FIRST, END, 2), 15)
    for number in range(99):
        name, is_retired, has_gaps = f"seldom-{number}", number % 3 == 1, number % 3 == 2
        since = FIRST + number * DAY if number % 2 else FIRST
        end = END - number * DAY if is_retired or has_gaps else END
        token = add_device(name, since)
        minutes = range(since + 2 * number, end, DAY)
        for start in range(since, end, 30 * DAY):
            stop = min(start + (29 if has_gaps else 30) * DAY, end)
            used = [minute for minute in minutes if start <= minute < stop]
            report(token, start, stop, used, {"e": 1 + number % 7})
            for minute in used:
                efforts[minute] += 15 * (1 + number % 7)

        if is_retired:
            call("POST", f"/devices/{name}/retire", {"until": stamp(end)})

    hardest = sorted(efforts, key=lambda minute: -efforts[minute])[:1000]
    ranking = get_in_time(f"/stretches?{YEAR}&limit=1000")["stretches"]
    assert [(it["from"], it["totals"]["effort"]) for it in ranking] == [(stamp(it), efforts[it]) for it in hardest]

    total = sum(efforts.values())
    assert sum(day["totals"]["effort"] for day in get_in_time(f"/days?{YEAR}")["days"]) == total
    assert get_in_time(f"/load?{YEAR}")["load"]["totals"]["effort"] == total
    assert get_in_time(f"/replay?{YEAR}&layout=home")["proposed"]["totals"]["effort"] == total
    assert get_in_time("/timeline?from=2026-07-01&to=2026-07-31")["minutes"]["active"] == 31 * DAY // 2


for check in [check_nearly_idle, check_idle_all_year]:
    server = start_server(data=check.__name__)
    try:
        record_every_second_minute()
        check()
    finally:
        server.kill()
        server.wait()
