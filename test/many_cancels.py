#!/usr/bin/env python3
"""Sends the built server many changes at once, and a stop behind them, which has 5 s to answer.

Arguments set the number of commands in the queue, and of requests in a flood.
"""
import random
import shutil
import sys
import time
from concurrent.futures import ThreadPoolExecutor

from rig import call, command, send, sign_in, start, submit, whole_queue

QUEUE_SIZE, FLOOD_SIZE = map(int, sys.argv[1:] or [3_000, 300])
LAST = QUEUE_SIZE - FLOOD_SIZE
FLOODED = range(LAST - FLOOD_SIZE + 1, LAST + 1)


def in_time(headers, path, body):
    began = time.monotonic()
    response = send(headers, path, body)
    took = time.monotonic() - began
    assert took < 5, (path, body, f"took {took:.1f} s")
    return response


def status_of(script, id):
    return call(script, f"/commands/{id}")[0]["status"]


def check_flood(script, ids, cancel, stop):
    """Sends a cancel for each of `ids` at once, and `stop` half a second later."""
    with ThreadPoolExecutor(len(ids)) as pool:
        sent = [pool.submit(cancel, id) for id in ids]
        time.sleep(0.5)
        stopped = stop()
        responses = [one.result() for one in sent]

    assert sum(status != 429 for status, _, _ in responses) >= 10
    for id, (status, reply, headers) in zip(ids, responses):
        if status == 429:
            assert int(headers["retry-after"]) > 0
            assert id in stopped or status_of(script, id) == "queued", id
        else:
            assert status == 200 and status_of(script, id) == "canceled", (id, status, reply)


def check_cancels_at_once(script):
    def cancel(id):
        return in_time(script, f"/commands/{id}/cancel", {})

    def stop_first():
        assert cancel(1)[1]["status"] == "stopped"
        return [1]

    def stop_all():
        return in_time(script, "/cancel", {"all": True})[1]["canceled"]

    first = QUEUE_SIZE // 2
    with ThreadPoolExecutor(10) as pool:
        assert [status for status, _, _ in pool.map(cancel, range(first, first + 10))] == [200] * 10

    first = FLOODED.start - 2 * FLOOD_SIZE
    check_flood(script, range(first, first + FLOOD_SIZE), cancel, stop_first)
    check_flood(script, range(first + FLOOD_SIZE, first + 2 * FLOOD_SIZE), cancel, stop_all)
    assert whole_queue(script) == []


def fill_queue(script):
    """Leaves room for a flood of new commands. Each of those in FLOODED has an axis to itself."""
    rng = random.Random(1)
    for id in range(1, LAST + 1):
        axis = "first" if id == 1 else f"own {id}" if id in FLOODED else f"m{rng.randrange(12)}"
        submit(script, axis, rng.randint(1000, 9000), rng.randint(50, 500),
               rng.randint(200, 3000), rng.randint(3_600_000, 7_200_000))


def check_stop_behind(caller, flood, stop):
    with ThreadPoolExecutor(FLOOD_SIZE) as pool:
        for id in FLOODED:
            pool.submit(send, caller, *flood(id))
        time.sleep(0.5)
        try:
            assert in_time(caller, *stop)[0] in (200, 303)
            assert status_of(caller, 1) == "stopped"
        finally:
            server.kill()


def restart_on_filled_queue():
    server.kill()
    server.wait()
    shutil.rmtree("copy", ignore_errors=True)
    shutil.copytree("filled", "copy")
    return start(DATA="copy")


# Each route that changes the plan, and each way to stop command 1.
floods = {
    "cancels": lambda id: (f"/commands/{id}/cancel", {}),
    "presses": lambda id: ("/plan/cancel", f"id={id}"),
    "axes": lambda id: ("/cancel", {"axis": f"own {id}"}),
    "extensions": lambda id: (f"/commands/{id}/extend", {"by_ms": 1}),
    "commands": lambda id: ("/commands", command(f"new {id}", 0, 0, 1000, 60_000)),
}
stops = {
    "one": ("/commands/1/cancel", {}),
    "axis": ("/cancel", {"axis": "first"}),
    "all": ("/cancel", {"all": True}),
    "press": ("/plan/cancel", "id=1"),
}

server = start(DATA="filled")
try:
    operator, script = sign_in()
    fill_queue(script)
    for flood in floods:
        for stop in stops:
            # Stops of one kind wait for each other.
            if (flood, stop) != ("axes", "axis"):
                print(flood, stop, flush=True)
                server = restart_on_filled_queue()
                check_stop_behind(operator, floods[flood], stops[stop])

    server = restart_on_filled_queue()
    for id in range(FLOOD_SIZE):
        submit(script, f"m{id % 12}", 9000, 500, 3000, 3_600_000)
    check_cancels_at_once(script)
finally:
    server.kill()
