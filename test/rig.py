"""Starts and calls the built server, for the scripts beside this file."""
import http.client
import json
import os
import subprocess
from datetime import datetime

PASSWORD = "a long password"


def start(limit_ma=10_000, **more_settings):
    settings = {"SUPPLY_LIMIT_MA": str(limit_ma), "ADMIN_NAME": "admin", "ADMIN_PASSWORD": PASSWORD}
    server = subprocess.Popen([os.environ["PROGRAM"]], env=os.environ | settings | more_settings,
                              stdout=subprocess.PIPE, stderr=open("server.log", "a"))
    assert server.stdout.readline().startswith(b"ready"), open("server.log").read()
    return server


def connect():
    return http.client.HTTPConnection("127.0.0.1", int(os.environ["PORT"]), timeout=60)


def send(headers, path, body=None, over=None):
    """Returns the response's status, its body, parsed if it's JSON, and its headers.

    A body that's a string is sent as a form. `over` is a connection to use, and leave open.
    """
    connection = over or connect()
    if body is None:
        connection.request("GET", path, headers=headers)
    elif isinstance(body, str):
        connection.request("POST", path, body, headers | {"content-type": "application/x-www-form-urlencoded"})
    else:
        connection.request("POST", path, json.dumps(body), headers | {"content-type": "application/json"})
    response = connection.getresponse()
    text = response.read().decode()
    if not over:
        connection.close()
    is_json = "json" in response.headers.get("content-type", "")
    return response.status, json.loads(text) if is_json else text, response.headers


def call(headers, path, body=None, status=200):
    """Returns the body and the headers of a response that has to have `status`."""
    got, reply, reply_headers = send(headers, path, body)
    assert got == status, (path, got, reply)
    return reply, reply_headers


def sign_in():
    """Returns the headers of an operator, and of their script."""
    _, headers = call({}, "/login", {"name": "admin", "password": PASSWORD})
    operator = {"cookie": headers["set-cookie"].split(";")[0]}
    key, _ = call(operator, "/keys", {"label": "scan", "password": PASSWORD}, 201)
    return operator, {"authorization": "Bearer " + key["key"]}


def command(axis, spike_ma, spike_ms, running_ma, duration_ms):
    return dict(axis=axis, spike_ma=spike_ma, spike_ms=spike_ms, running_ma=running_ma, duration_ms=duration_ms)


def submit(headers, *fields):
    return call(headers, "/commands", command(*fields), 201)[0]


def ms(stamp):
    return round(datetime.fromisoformat(stamp.replace("Z", "+00:00")).timestamp() * 1000)


def whole_queue(headers):
    entries, cursor = [], ""
    while cursor is not None:
        page, _ = call(headers, f"/commands?limit=1000&from={cursor}")
        entries += page["commands"]
        cursor = page["next"]
    return entries
