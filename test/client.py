"""Starts the built server and calls it, for the scripts here. Minutes are counted from START."""
import datetime
import json
import os
import subprocess
import time
import urllib.error
import urllib.request

OWNER = "the-owner-token-for-this-script"
START = datetime.datetime(2024, 1, 1)
DAY = 1440


def start_server(data="data"):
    server = subprocess.Popen(
        [os.environ["PROGRAM"]], env={**os.environ, "OWNER_TOKEN": OWNER, "DATA": data},
        stdout=subprocess.PIPE, stderr=open("server.log", "a"))
    assert server.stdout.readline(), "the server didn't start"
    return server


def call(method, path, body=None, token=OWNER):
    request = urllib.request.Request(
        os.environ["URL"] + path, method=method,
        data=None if body is None else json.dumps(body, separators=(",", ":")).encode(),
        headers={"authorization": f"Bearer {token}", "content-type": "application/json"})
    try:
        with urllib.request.urlopen(request) as reply:
            return json.load(reply)
    except urllib.error.HTTPError as refusal:
        raise AssertionError(f"{method} {path}: {refusal.code} {refusal.read()}") from None


def get(path):
    began = time.monotonic()
    reply = call("GET", path)
    print(f"{time.monotonic() - began:5.2f} s  GET {path}")
    return reply


def get_in_time(path):
    began = time.monotonic()
    reply = get(path)
    assert time.monotonic() - began < 10, f"{path} took over 10 seconds"
    return reply


def stamp(minute):
    return (START + datetime.timedelta(minutes=minute)).strftime("%Y-%m-%dT%H:%M:00Z")


def add_device(name, since=0):
    token = call("POST", "/devices", {"name": name, "since": stamp(since)})["token"]
    call("PUT", f"/devices/{name}/layouts/{stamp(since)}", {"layout": "home"})
    return token


def report(token, start, end, minutes, counts):
    listed = [{"at": stamp(minute), "counts": counts} for minute in minutes]
    return call("POST", "/reports", {"from": stamp(start), "to": stamp(end), "minutes": listed}, token)


def rate(minute, left):
    """Rates the left hand on the day that `minute` is in."""
    call("PUT", f"/soreness/{stamp(minute)[:10]}", {"left": left})
