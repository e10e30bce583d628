#!/usr/bin/env python3
"""Sends the built server many cancels at once, and a stop behind them. All have 5 s to answer.

Arguments set the number of commands in the queue, and of cancels in a flood.
"""
import random
import sys
import time
from concurrent.futures import ThreadPoolExecutor

from rig import call, send, sign_in, start, submit, whole_queue

QUEUE_SIZE, FLOOD_SIZE = map(int, sys.argv[1:] or [3_000, 300])


def in_time(headers, path, body):
    began = time.monotonic()
    response = send(headers, path, body)
    took = time.monotonic() - began
    assert took < 5, (path, body, f"took {took:.1f} s")
    return response


def status_of(script, id):
    return call(script, f"/commands/{id}")[0]["status"]


def check_flood(script, ids, cancel, stop):
    """Sends a cancel for each of `ids` at once, and `stop` half a second later."""
    with ThreadPoolExecutor(len(ids)) as pool:
        sent = [pool.submit(cancel, id) for id in ids]
        time.sleep(0.5)
        stopped = stop()
        responses = [one.result() for one in sent]

    assert sum(status != 429 for status, _, _ in responses) >= 10
    for id, (status, reply, headers) in zip(ids, responses):
        if status == 429:
            assert int(headers["retry-after"]) > 0
            assert id in stopped or status_of(script, id) == "queued", id
        else:
            assert status in (200, 303) and status_of(script, id) == "canceled", (id, status, reply)


def check_case_3(script):
    def cancel(id):
        return in_time(script, f"/commands/{id}/cancel", {})

    def stop_first():
        assert cancel(1)[1]["status"] == "stopped"
        return [1]

    def stop_all():
        return in_time(script, "/cancel", {"all": True})[1]["canceled"]

    first = QUEUE_SIZE // 2
    with ThreadPoolExecutor(10) as pool:
        assert [status for status, _, _ in pool.map(cancel, range(first, first + 10))] == [200] * 10

    first = QUEUE_SIZE - 2 * FLOOD_SIZE
    check_flood(script, range(first, first + FLOOD_SIZE), cancel, stop_first)
    check_flood(script, range(first + FLOOD_SIZE, QUEUE_SIZE), cancel, stop_all)
    assert whole_queue(script) == []


server = start()
try:
    _, script = sign_in()
    rng = random.Random(1)
    for _ in range(QUEUE_SIZE):
        submit(script, f"m{rng.randrange(12)}", rng.randint(1000, 9000), rng.randint(50, 500),
               rng.randint(200, 3000), rng.randint(3_600_000, 7_200_000))
    check_case_3(script)
finally:
    server.kill()
