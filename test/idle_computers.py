#!/usr/bin/env python3
"""Runs the built server on a year with the most stretches and the most computers that there can be."""
import json
import pathlib
import time

from client import DAY, add_device, call, get, report, start_server

FIRST = (366 + 365) * DAY
END = FIRST + 365 * DAY
YEAR = "from=2026-01-01&to=2026-12-31"
QWERTY = json.loads((pathlib.Path(__file__).parent / "../layouts/qwerty.json").read_text())


def get_in_time(path):
    began = time.monotonic()
    reply = get(path)
    assert time.monotonic() - began < 10, f"{path} took over 10 seconds"
    return reply


def record_every_second_minute():
    call("PATCH", "/settings", {"min_break_minutes": 1})
    call("PUT", "/layouts/home", QWERTY)
    token = add_device("desk", FIRST)
    for start in range(FIRST, END, 5 * DAY):
        report(token, start, start + 5 * DAY, range(start, start + 5 * DAY, 2), {"e": 1})


def check_idle_all_year():
    alone = get_in_time(f"/stretches?{YEAR}")
    assert alone["count"] == 262_800 and alone["confirmed"]
    for number in range(99):
        report(add_device(f"idle-{number}", FIRST), FIRST, END, [], {})

    assert get_in_time(f"/stretches?{YEAR}") == alone


server = start_server()
try:
    record_every_second_minute()
    check_idle_all_year()
finally:
    server.kill()
