"""Starts the built server and calls it, for the scripts beside this file."""
import http.client, json, os, subprocess, time


def call(method, path, body=None, expect=200, connection=None, key=None, if_free=False):
    connection = connection or connect()
    is_json = isinstance(body, dict)
    headers = {"content-type": "application/json" if is_json else "text/csv"}
    if key:
        headers["idempotency-key"] = key
    if if_free:
        headers["if-none-match"] = "*"
    connection.request(method, path, json.dumps(body) if is_json else body, headers)
    reply = connection.getresponse()
    assert reply.status == expect, (method, path, reply.status, reply.read(500))
    return reply


def connect():
    return http.client.HTTPConnection("127.0.0.1", int(os.environ["PORT"]), timeout=600)


def start():
    server = subprocess.Popen([os.environ["PROGRAM"]], env={**os.environ, "DATA": "data"})
    while server.poll() is None:
        try:
            call("GET", "/healthz")
            return server
        except (OSError, AssertionError):
            time.sleep(0.1)
    raise SystemExit("the server didn't start")


def step(what, last=[time.time()]):
    print(f"{time.time() - last[0]:6.2f} s  {what}", flush=True)
    last[0] = time.time()
