#!/usr/bin/env python3
"""Runs the built server on a full year of typing, and on the largest requests that it allows."""
import itertools

from client import DAY, add_device, call, get, get_in_time, rate, report, stamp, start_server

LETTERS = "abcdefghijklmnopqrstuvwxyz"
YEAR = "from=2024-01-01&to=2024-12-31"  # A leap year is the longest period that can be asked for.


def record_a_year():
    """Nine stretches of 50 minutes a day at the desk. The laptop joins in for part of each."""
    for name, reach in [("home", "home"), ("far", "far")]:
        keys = {key: {"finger": "left_index", "reach": reach} for key in [*LETTERS, "left_ctrl"]}
        call("PUT", f"/layouts/{name}", {"keys": keys})

    counts = {key: 4 for key in LETTERS} | {f"left_ctrl+{key}": 1 for key in LETTERS[:14]}
    for name, per_hour in [("desk", 50), ("laptop", 5)]:
        token = add_device(name)
        for first in range(0, 366, 6):
            minutes = [day * DAY + hour * 60 + minute for day in range(first, first + 6)
                       for hour in range(9, 18) for minute in range(per_hour)]
            report(token, first * DAY, (first + 6) * DAY, minutes, counts)


def check_the_year():
    per_stretch = 55 * (26 * 4 * 10 + 14 * 35)
    days = get_in_time(f"/days?{YEAR}")["days"]
    assert len(days) == 366
    for day in days:
        assert day["confirmed"] and day["totals"]["effort"] == 9 * per_stretch, day
        assert day["minutes"]["active"] == 450 and day["minutes"]["rest"] == DAY - 450, day
        assert len(day["breaks"]) == 10 and day["longest_stretch"]["minutes"] == 50, day

    figures = [(day["usual_effort"], day["percent_of_usual"]) for day in days]
    assert figures == [(None, None)] + [(9 * per_stretch, 100)] * 365
    assert all(day["usual_confirmed"] for day in days)
    assert get("/days?from=2024-12-31&to=2024-12-31")["days"] == days[-1:]

    assert get(f"/load?{YEAR}&limit=1000")["load"]["totals"]["effort"] == 366 * 9 * per_stretch
    stretches = get(f"/stretches?{YEAR}&limit=1000")
    assert stretches["count"] == 366 * 9 and stretches["ranking_confirmed"]
    assert get(f"/replay?{YEAR}&layout=far")["change"] == 366 * 9 * 55 * (26 * 4 + 14 * 2) * 10

    call("PUT", "/layouts/empty", {"keys": {}})
    try:
        get(f"/replay?{YEAR}&layout=empty")
        raise SystemExit("a layout with no keys was replayed")
    except AssertionError as refusal:
        assert ": 409 " in str(refusal) and ", l, left_ctrl, m, n, o, p, q, r, s, and more" in str(refusal), refusal


def check_the_rated_year():
    for day in range(366):
        rate(day * DAY, day % 11)

    strain = get_in_time(f"/strain?{YEAR}&hand=left&lag=7&limit=1000")
    assert [len(strain["left_out"]), len(strain["sore"]["dates"]), len(strain["easy"]["dates"])] == [7, 228, 131]
    effort = 9 * 55 * (26 * 4 * 10 + 14 * 35)
    for group in [strain["sore"], strain["easy"]]:
        assert [group[it] for it in ["effort", "active_minutes", "breaks", "longest_stretch"]] == [effort, 450, 10, 50]
        assert group["unplaced"] == 0

    assert strain["fingers"] == [{"name": "left_index", "sore": effort, "easy": effort, "difference": 0}]
    assert [line["name"] for line in strain["keys"]] == list(LETTERS) and len(strain["shortcuts"]) == 14


def check_the_limits():
    """In 2025: the most minutes, names, gaps and switches for one device, and then the most devices."""
    first = 366 * DAY
    token = add_device("busy", first)
    end = first + 2 * 10_080
    assert report(token, first, end, range(first, end, 2), {key: 100_000 for key in LETTERS}) \
        == {"new_active_minutes": 10_080}
    report(token, end, end + 360, range(end, end + 360), {chr(0x4E00 + n): 1 for n in range(1000)})
    for minute in range(end + 363, end + 361 + 2 * 999, 2):
        call("PUT", f"/devices/busy/layouts/{stamp(minute)}", {"layout": "home"})

    for minute in range(end + 361, end + 361 + 2 * 999, 2):
        report(token, minute, minute + 1, [], {})

    try:
        report(token, end + DAY * 5, end + DAY * 6, [], {})
        raise SystemExit("a 1,001st span was accepted")
    except AssertionError as refusal:
        assert "too_many_gaps" in str(refusal), refusal

    # Each of the 1,000 switches is checked against each of those spans.
    busy = call("PUT", f"/devices/busy/layouts/{stamp(end + 361)}", {"layout": "home"})
    assert len(busy["layouts"]) == len(busy["reported"]) == 1000

    report(token, end + 360, end + DAY * 6, [], {})
    spares = [add_device(f"spare-{number}", first) for number in range(97)]
    call("PATCH", "/settings", {"min_break_minutes": 1})
    assert len(get("/timeline?from=2025-01-01&to=2025-01-31")["segments"]) == 2 * 10_080 + 2
    next_year = "from=2025-01-01&to=2026-01-01"
    assert get(f"/stretches?{next_year}&limit=1000")["count"] == 10_081
    assert not get(f"/days?{next_year}")["days"][0]["confirmed"]
    assert len(get(f"/load?{next_year}")["load"]["unplaced_keys"]) == 1000
    return spares


def check_a_whole_keyboard(token):
    """Far more names than anyone uses: 120 keys, with every mix of six modifiers."""
    keys = [*LETTERS, *"0123456789`-=[]\\;',./", *map(chr, range(0x430, 0x450)), *(f"f{n + 1}" for n in range(24)),
            *(f"numpad_{n}" for n in range(10)), "space", "enter", "tab", "up", "down", "left", "right"]
    modifiers = ["left_ctrl", "right_ctrl", "left_alt", "left_shift", "right_shift", "left_meta"]
    mixes = [held for size in range(7) for held in itertools.combinations(modifiers, size)]
    assert len(keys) * len(mixes) == 120 * 64
    for minute, held in enumerate(mixes, (366 + 243) * DAY):
        report(token, minute, minute + 1, [minute], {"+".join([*held, key]): 1 for key in keys})


def endless_names():
    """Millions of valid names, no two of which are the same stroke."""
    modifiers = ["left_ctrl", "right_ctrl", "left_alt", "right_alt", "left_shift", "right_shift", "fn"]
    for code in range(0x20000, 0x2A6DF):
        for size in range(len(modifiers) + 1):
            for held in itertools.combinations(modifiers, size):
                yield "+".join([*held, chr(code)])


def flood(token, first, minutes, names):
    """Reports 1,000 new names a minute until that's refused. Returns how many got in."""
    for done, minute in enumerate(range(first, first + minutes)):
        try:
            report(token, minute, minute + 1, [minute], dict.fromkeys(itertools.islice(names, 1000), 1))
        except AssertionError as refusal:
            assert ": 409 " in str(refusal), refusal
            return done * 1000

    return minutes * 1000


def check_every_view_after_floods(tokens):
    """Many devices get in all the names that they can, in one stretch, and every view counts them."""
    names = endless_names()
    kept = sum(flood(token, (366 + 151) * DAY, 30, names) for token in tokens)
    june = "from=2025-06-01&to=2025-06-30&limit=1000"
    replay = get(f"/replay?{june}&layout=far")
    for totals in [
        replay["recorded"]["totals"],
        replay["proposed"]["totals"],
        get(f"/load?{june}")["load"]["totals"],
        get(f"/days?{june}")["days"][0]["totals"],
        get(f"/stretches?{june}")["stretches"][0]["totals"],
    ]:
        assert totals["keys"] + totals["shortcuts"] == kept > 0

    # The next day has no typing of its own, but its usual effort is that of all those names.
    after = get("/days?from=2025-06-02&to=2025-06-02")["days"][0]
    assert (after["usual_effort"], after["percent_of_usual"]) == (replay["recorded"]["totals"]["effort"], 0)

    assert get(f"/timeline?{june}")["minutes"]["active"] * 1000 * len(tokens) == kept


def check_one_flood(token):
    """What a device gets in can't be withdrawn, so it must never stop a view from answering."""
    kept = flood(token, (366 + 59) * DAY, 2 * DAY, endless_names())
    totals = get("/load?from=2025-03-01&to=2025-03-07")["load"]["totals"]
    assert totals["keys"] + totals["shortcuts"] == kept > 0


server = start_server()
try:
    record_a_year()
    server.kill()  # What was accepted is really on the disk.
    server.wait()
    server = start_server()
    check_the_year()
    check_the_rated_year()
    spares = check_the_limits()
    check_every_view_after_floods(spares[2:])
    check_one_flood(spares[0])
    check_a_whole_keyboard(spares[1])
    server.terminate()
    assert server.wait(30) == 0, "the server didn't stop cleanly"
finally:
    server.kill()
