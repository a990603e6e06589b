"""Runs the built server and calls it, for the scripts beside this file."""
import contextlib, datetime, http.client, json, os, shutil, subprocess, time


class Server:
    """Runs the server for a `with` block, and then kills it and removes its data."""

    def __init__(self, data="data"):
        self.data = data

    def __enter__(self):
        self.start()
        return self

    def __exit__(self, *_):
        self.kill()
        shutil.rmtree(self.data)

    def start(self):
        self.process = subprocess.Popen([os.environ["PROGRAM"]], env={**os.environ, "DATA": self.data})
        while self.process.poll() is None:
            try:
                call("GET", "/healthz")
                return
            except (OSError, AssertionError):
                time.sleep(0.1)
        raise SystemExit("the server didn't start")

    def stop_cleanly(self):
        self.process.terminate()
        assert self.process.wait() == 0

    def kill(self):
        self.process.kill()
        self.process.wait()

    def kill_and_restart(self):
        self.kill()
        self.start()


def connect():
    return http.client.HTTPConnection("127.0.0.1", int(os.environ["PORT"]), timeout=600)


def call(method, path, body=None, expect=200, connection=None, key=None, if_free=False):
    """Returns the reply, which has to have the status `expect` unless that's None."""
    connection = connection or connect()
    is_json = isinstance(body, dict)
    headers = {"content-type": "application/json" if is_json else "text/csv"}
    if key:
        headers["idempotency-key"] = key
    if if_free:
        headers["if-none-match"] = "*"
    connection.request(method, path, json.dumps(body) if is_json else body, headers)
    reply = connection.getresponse()
    assert expect in (None, reply.status), (method, path, reply.status, reply.read(500))
    return reply


def put_baseline(points, expect=204):
    call("PUT", "/baseline", {"points": [{"x": x, "y": y} for x, y in points]}, expect)


def eastward(west, width, y, count):
    """This many points, evenly spread along a straight line."""
    return [(west + i * width // (count - 1), y) for i in range(count)]


def trace_file(points):
    return "x,y\n" + "".join(f"{x},{y}\n" for x, y in points)


def survey_date(n):
    """Each survey is 4 days after the one before, so 8 cm between them is 730.5 cm a year."""
    return datetime.date(2000, 1, 1) + datetime.timedelta(4 * n)


def upload(name, date, file, expect=201, uncertainty_cm=100, **options):
    return call("PUT", f"/shorelines/{name}?date={date}&uncertainty_cm={uncertainty_cm}", file, expect, **options)


@contextlib.contextmanager
def step(what):
    """Prints how long its `with` block took."""
    began = time.monotonic()
    yield
    print(f"{time.monotonic() - began:6.2f} s  {what}", flush=True)
