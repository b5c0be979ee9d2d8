"""Starts the built program for a script, and calls it."""
import contextlib
import datetime
import decimal
import json
import os
import secrets
import subprocess
import time
import urllib.error
import urllib.request

TOKEN = secrets.token_hex(16)
START = datetime.datetime(2025, 1, 6, tzinfo=datetime.timezone.utc)


def at(day, hour):
    return (START + datetime.timedelta(days=day, hours=hour)).isoformat()


def lines(quantities):
    return [{"item": item, "quantity": quantity} for item, quantity in quantities.items()]


def call(method, path, body=None):
    request = urllib.request.Request(
        os.environ["URL"] + path,
        data=None if body is None else json.dumps(body).encode(),
        method=method,
        headers={"authorization": f"Bearer {TOKEN}", "content-type": "application/json"},
    )
    try:
        with urllib.request.urlopen(request, timeout=180) as reply:
            return json.loads(reply.read() or "null", parse_float=decimal.Decimal)
    except urllib.error.HTTPError as refusal:
        raise AssertionError(f"{method} {path}: {refusal.code} {refusal.read()}") from None


@contextlib.contextmanager
def running():
    server = subprocess.Popen([os.environ["PROGRAM"]], env={**os.environ, "ADMIN_TOKEN": TOKEN})
    try:
        deadline = time.monotonic() + 60
        while True:
            try:
                urllib.request.urlopen(os.environ["URL"] + "/healthz").close()
                break
            except urllib.error.URLError:
                assert server.poll() is None and time.monotonic() < deadline, "it didn't start"
                time.sleep(0.1)
        yield
    finally:
        server.terminate()
        server.wait()
