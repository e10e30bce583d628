#!/usr/bin/env python3
"""Polls a command in the built server while it's canceled, stopped or extended at the last moment.

An argument sets the number of commands in the queue, which is what makes a change slow.
"""
import sys
import time
from concurrent.futures import ThreadPoolExecutor

from rig import call, ms, send, sign_in, start, submit

QUEUE_SIZE = int(sys.argv[1]) if len(sys.argv) > 1 else 3_000


def change_at(at_ms, entry, action, body):
    """Returns the change's status and reply, and the statuses that a poller read, in order."""
    def change():
        time.sleep(max(at_ms / 1000 - time.time(), 0))
        return send(script, f"/commands/{entry['id']}/{action}", body)[:2]

    told = []
    with ThreadPoolExecutor(1) as pool:
        sent, is_over = pool.submit(change), False
        while not is_over:
            is_over = sent.done()
            status = call(script, f"/commands/{entry['id']}")[0]["status"]
            if told[-1:] != [status]:
                told.append(status)
    return *sent.result(), told


def check_cancel(entry, at_ms):
    status, reply, told = change_at(at_ms, entry, "cancel", {})
    outcome = {(200, "canceled"): ["queued", "canceled"],
               (200, "stopped"): ["queued", "running", "stopped"],
               (409, "already_finished"): ["queued", "running", "finished"]}
    allowed = outcome[status, reply.get("status") or reply["error"]]
    assert told == [one for one in allowed if one in told] and told[-1] == allowed[-1], (reply, told)


server = start()
try:
    _, script = sign_in()
    for i in range(QUEUE_SIZE):
        submit(script, f"m{i % 10}", 8000, 200, 6000, 2_592_000_000)

    for early_ms in [100, 10]:
        submit(script, "s", 0, 0, 1000, 1000)
        short = submit(script, "s", 0, 0, 1000, 50)
        check_cancel(short, ms(short["starts_at"]) - early_ms)
        running = submit(script, "s", 0, 0, 1000, 1000)
        check_cancel(running, ms(running["ends_at"]) - early_ms)

    # Only ten commands may pass those that wait for current, so the extensions need another queue.
    call(script, "/cancel", {"all": True})
    for i in range(3_000):
        submit(script, f"m{i % 12}", 0, 0, 100, 600_000)

    for i in range(20):
        entry = submit(script, f"e{i}", 0, 0, 100, 300)
        status, reply, told = change_at(ms(entry["ends_at"]) - 4, entry, "extend", {"by_ms": 2000})
        assert told == ["running"] if status == 200 else (status, told[-1]) == (409, "finished"), (reply, told)
        call(script, f"/commands/{entry['id']}/cancel", {}, status)
finally:
    server.kill()
