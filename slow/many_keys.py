#!/usr/bin/env python3
"""Uses up a script's Idempotency-Keys in the built server, and then its memory. Motors still stop.

Run it as full_queue.sh is run. It takes a few minutes.
"""
import os
import sys
from concurrent.futures import ThreadPoolExecutor

sys.path.insert(0, os.path.join(os.path.dirname(__file__), "..", "test"))
from rig import call, command, connect, send, sign_in, start, submit

THREADS = 8


def keyed(script, key):
    return script | {"idempotency-key": key}


def send_jogs(script, thread, axis_suffix):
    """Returns the status of the first that's refused, if any is."""
    connection = connect()
    for i in range(thread, 100_000, THREADS):
        jog = command(f"j{i % 50}{axis_suffix}", 0, 0, 1, 1)
        status = send(keyed(script, f"jog {i}"), "/commands", jog, connection)[0]
        if status != 201:
            return status


def check_stops(refusal, axis_suffix="", waiting=0, **settings):
    server = start(DATA=f"data {refusal} {waiting}", **settings)
    try:
        _, script = sign_in()
        first_reply, _ = call(keyed(script, "early"), "/cancel", {"all": True})
        for axis in "abc":
            submit(script, axis, 0, 0, 3000, 3_600_000)

        # A stop takes more memory on a long queue. These only wait for their axes, so jogs go ahead.
        for i in range(waiting):
            submit(script, f"w{i % 50}{axis_suffix}", 0, 0, 1, 3_600_000)
        with ThreadPoolExecutor(THREADS) as pool:
            ends = set(pool.map(lambda thread: send_jogs(script, thread, axis_suffix), range(THREADS)))

        # Stops that find nothing to do use up whatever room is left for keys.
        for i in range(3_000):
            assert call(keyed(script, f"idle {i}"), "/cancel", {"axis": "z"})[0] == {"canceled": []}

        assert call(keyed(script, "early"), "/cancel", {"all": True})[0] == first_reply
        stops = [("/commands/1/cancel", {}), ("/cancel", {"axis": "b"}), ("/cancel", {"all": True})]
        for id, stop in enumerate(stops, 1):
            assert call(script, f"/commands/{id}")[0]["status"] == "running"
            call(keyed(script, f"stop {id}"), *stop)
            assert call(script, f"/commands/{id}")[0]["status"] == "stopped"
        assert ends - {None} == {refusal}, ends
        if refusal == 429:
            call(keyed(script, "one more"), "/commands", command("a", 0, 0, 1, 1), 429)
    finally:
        server.kill()
        server.wait()


longest = "\U0001f529" * 60
check_stops(429)
check_stops(507, longest, STET_MEMORY="128M")
check_stops(507, longest, waiting=4_000, STET_MEMORY="64M")
