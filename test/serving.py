"""Runs the built program, and calls it, for the scripts here and in slow/."""
import http.client
import json
import os
import secrets
import subprocess
import time

TOKEN = secrets.token_hex(16)


def call(method, path, body=None):
    connection = http.client.HTTPConnection("127.0.0.1", int(os.environ["PORT"]), timeout=120)
    headers = {"Authorization": f"Bearer {TOKEN}", "Content-Type": "application/json"}
    started = time.monotonic()
    connection.request(method, path, body and json.dumps(body), headers)
    reply = connection.getresponse()
    text = reply.read()
    connection.close()
    assert reply.status in (200, 204), (method, path, reply.status, text[:500])
    if (seconds := time.monotonic() - started) > 0.2:
        print(f"{seconds:.1f} s: {method} {path}")
    return json.loads(text) if text else None


def with_server(check):
    server = subprocess.Popen(
        [os.environ["PROGRAM"]],
        env={**os.environ, "ADMIN_TOKEN": TOKEN},
        stdout=subprocess.PIPE,
        stderr=open("server.log", "w"),
    )
    try:
        assert server.stdout.readline().startswith(b"ready")
        check()
    except BaseException:
        print("".join(open("server.log").readlines()[-10:]))
        raise
    finally:
        server.terminate()
        server.wait()
