#!/usr/bin/env python3
"""Runs README.md's commands on the built server, and checks that they print the replies that it shows."""
import json
import os
import pathlib
import re
import shutil
import subprocess

ROOT = pathlib.Path(__file__).resolve().parent.parent


def blocks(language):
    return re.findall(f"```{language}\n(.*?)```", (ROOT / "README.md").read_text(), re.DOTALL)


def is_part_of(shown, reply):
    """README.md may leave out an object's fields, and the end of a list."""
    if isinstance(shown, dict):
        return all(name in reply and is_part_of(value, reply[name]) for name, value in shown.items())
    if isinstance(shown, list):
        return len(shown) <= len(reply) and all(map(is_part_of, shown, reply))
    return shown == reply


if not (shutil.which("curl") and shutil.which("openssl")):
    pathlib.Path(os.environ["SKIP_FILE"]).write_text("the example needs curl and openssl")
    raise SystemExit

shutil.copytree(ROOT / "layouts", "layouts")
commands = "".join(blocks("sh"))
for written, used in [("stet build", ""), ("tmp/main", '"$PROGRAM"'), ("8080", os.environ["PORT"])]:
    commands = commands.replace(written, used)

printed = subprocess.check_output(
    ["bash", "-ec", "trap 'kill $!; wait' EXIT\n" + commands], env={**os.environ, "TMPDIR": os.getcwd()}, text=True)
replies = [json.loads(line) for line in printed.splitlines()]
assert blocks("json") and not any("error" in reply for reply in replies), printed
for shown in blocks("json"):
    assert any(is_part_of(json.loads(shown), reply) for reply in replies), f"{shown} isn't in {printed}"
