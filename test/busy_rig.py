#!/usr/bin/env python3
"""Runs the built server in real time, and then with a long queue, which has to survive a kill,
take an extension, and move up quickly after a cancel.

The plan that it reports is checked against the spec here, with none of the server's code.
An argument sets the number of commands.
"""
import random
import sys
import time
from collections import Counter
from concurrent.futures import ThreadPoolExecutor

from rig import call, command, ms, sign_in, start, whole_queue

LIMIT_MA = 50_000
MAX_PASSES = 10
MAX_QUEUE_SIZE = 10_000
QUEUE_SIZE = int(sys.argv[1]) if len(sys.argv) > 1 else 2_000


def start_ms(entry):
    return ms(entry["starts_at"])


def check_queue_is(script, expected):
    """Returns the queue, in which only a command whose start has come may differ, by running."""
    entries = whole_queue(script)
    now = time.time() * 1000
    assert len(entries) == len(expected)
    for entry, was in zip(entries, expected):
        assert entry == was or (start_ms(was) <= now and entry == was | {"status": "running"}), (entry, was)
    return entries


def check_passes(entries):
    """For a plan in which nothing was canceled, since replies don't show a turn that has moved."""
    starts = [start_ms(entry) for entry in entries]
    axis_free = {}
    for i, (entry, at) in enumerate(zip(entries, starts)):
        asked = entry["command"]
        turn = max(ms(entry["submitted_at"]), axis_free.get(asked["axis"], 0))
        axis_free[asked["axis"]] = at + asked["duration_ms"]
        passes = sum(turn <= later < at for later in starts[i + 1:])
        assert passes == entry["passed_over"] <= MAX_PASSES, ("passed over", passes, entry)


def check_plan(entries):
    changes, axis_free = Counter(), {}
    for entry in entries:
        asked, at = entry["command"], start_ms(entry)
        assert at >= axis_free.get(asked["axis"], 0), ("out of order", entry)
        axis_free[asked["axis"]] = at + asked["duration_ms"]

        # Here every spike is shorter than its command, and higher than its running current.
        changes[at] += asked["spike_ma"]
        changes[at + asked["spike_ms"]] += asked["running_ma"] - asked["spike_ma"]
        changes[at + asked["duration_ms"]] -= asked["running_ma"]

    total = 0
    for at in sorted(changes):
        total += changes[at]
        assert total <= LIMIT_MA, ("overloaded", at, total)


def check_real_time(script):
    entry, _ = call(script, "/commands", command("x", 9000, 50, 2000, 300), 201)
    assert entry["status"] == "running"
    while call(script, f"/commands/{entry['id']}")[0]["status"] != "finished":
        assert time.time() * 1000 < start_ms(entry) + 20_000, "the command never finished"
        time.sleep(0.01)
    assert time.time() * 1000 >= start_ms(entry) + 300, "the command finished early"


def fill_queue(script):
    rng = random.Random(1)
    asked = []
    for _ in range(QUEUE_SIZE):
        running_ma = rng.randint(500, 9000)
        asked.append(command(f"{rng.randrange(40):02} " + "ü" * 61, running_ma * rng.randint(1, 5),
                             rng.randint(1, 5000), running_ma, rng.randint(3_600_000, 36_000_000)))
    with ThreadPoolExecutor(8) as pool:
        accepted = list(pool.map(lambda one: call(script, "/commands", one, 201)[0], asked))
    if QUEUE_SIZE == MAX_QUEUE_SIZE:
        assert call(script, "/commands", command("x", 1, 1, 1, 1), 409)[0]["error"] == "queue_full"
    return {entry["id"]: entry["starts_at"] for entry in accepted}


def check_cancel(script, path, body, entries):
    """Returns the queue as the cancel left it."""
    began = time.monotonic()
    reply, _ = call(script, path, body)
    assert time.monotonic() - began < 5, (path, "was slow")
    gone = set(reply["canceled"] if "canceled" in reply else [reply["id"]])
    was = {entry["id"]: start_ms(entry) for entry in entries if entry["id"] not in gone}
    left = whole_queue(script)
    assert gone and [entry["id"] for entry in left] == list(was)
    assert all(start_ms(entry) <= was[entry["id"]] for entry in left), "a start got later"
    check_plan(left)
    return left


def check_extend(script, entries):
    """Returns the queue once its last command has been extended, and its first has been refused."""
    refused, _ = call(script, f"/commands/{entries[0]['id']}/extend", {"by_ms": 2_000_000_000}, 409)
    assert refused["error"] == "cannot_extend"
    last = max(entries, key=lambda entry: ms(entry["ends_at"]))
    longer, _ = call(script, f"/commands/{last['id']}/extend", {"by_ms": 2_000_000_000})
    assert ms(longer["ends_at"]) == ms(last["ends_at"]) + 2_000_000_000
    left = check_queue_is(script, [longer if entry is last else entry for entry in entries])
    check_plan(left)
    return left


def crash_and_restart(server):
    server.kill()
    server.wait()
    return start(LIMIT_MA)


server = start(LIMIT_MA)
try:
    operator, script = sign_in()
    check_real_time(script)
    promised = fill_queue(script)

    server = crash_and_restart(server)
    entries = whole_queue(script)
    assert {entry["id"]: entry["starts_at"] for entry in entries} == promised
    check_plan(entries)
    check_passes(entries)
    assert f"{QUEUE_SIZE - 500:,} later commands" in call(operator, "/")[0]

    entries = check_extend(script, entries)
    entries = check_cancel(script, "/cancel", {"axis": entries[0]["command"]["axis"]}, entries)
    entries = check_cancel(script, f"/commands/{entries[0]['id']}/cancel", {}, entries)
    assert any(entry["starts_at"] != promised[entry["id"]] for entry in entries), "nothing moved up"
    server = crash_and_restart(server)
    check_queue_is(script, entries)
    assert check_cancel(script, "/cancel", {"all": True}, entries) == []
    assert "Drawing <b>0 A</b>" in call(operator, "/")[0]

    server.terminate()
    assert server.wait(20) == 0
finally:
    server.kill()
