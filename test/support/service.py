"""Runs the built server, whose path is in PROGRAM, and calls it at URL."""
import http.client
import json
import os
import signal
import subprocess
import time
import urllib.error
import urllib.request
from concurrent.futures import ThreadPoolExecutor

# README.md says that the largest model fits under this limit.
ENOUGH_MEMORY = "1G"


class Server:
    def __init__(self, memory=ENOUGH_MEMORY):
        self.settings = {**os.environ, "STET_MEMORY": memory}

    def __enter__(self):
        program = os.environ["PROGRAM"]
        self.process = subprocess.Popen([program], stdout=subprocess.PIPE, env=self.settings)
        assert self.process.stdout.readline(), "the server didn't start"
        return self

    def __exit__(self, *_):
        self.process.kill()
        self.process.wait()

    def stop_cleanly(self):
        self.process.send_signal(signal.SIGTERM)
        assert self.process.wait(20) == 0


def send(method, path, body=None, token=None):
    """Sends a dict as JSON, or bytes as they are."""
    headers = {"content-type": "application/json"}
    if token:
        headers["authorization"] = f"Bearer {token}"
    data = json.dumps(body).encode() if isinstance(body, dict) else body
    request = urllib.request.Request(os.environ["URL"] + path, data, headers, method=method)
    try:
        return urllib.request.build_opener(urllib.request.ProxyHandler({})).open(request)
    except urllib.error.HTTPError as refusal:
        return refusal


def call(method, path, body=None, token=None, status=200):
    """Returns the reply's JSON, or else its text."""
    reply = send(method, path, body, token)
    text = reply.read().decode()
    assert reply.status == status, f"{method} {path}: {reply.status} {text[:200]}"
    return json.loads(text) if "json" in reply.headers.get("content-type", "") else text


def send_keyed(token, numbers, write_for, status):
    """Sends `write_for(number)`, a method, a path and a body, for each number and with that as its
    Idempotency-Key, on 32 connections. Each has to get `status`. Returns the first reply's JSON."""
    def send_some(some):
        connection = http.client.HTTPConnection("127.0.0.1", int(os.environ["PORT"]))
        first = None
        for number in some:
            headers = {"authorization": f"Bearer {token}", "idempotency-key": f"write-{number}"}
            connection.request(*write_for(number), headers)
            reply = connection.getresponse()
            text = reply.read()
            assert reply.status == status, f"write {number}: {reply.status} {text}"
            first = first or json.loads(text)
        return first

    with ThreadPoolExecutor(32) as pool:
        return list(pool.map(send_some, [numbers[start::32] for start in range(32)]))[0]


def new_pipeline(team):
    """Signs a team up, and returns an API key for it."""
    login = {"name": team, "password": "a long password"}
    token = call("POST", "/join", login)["token"]
    return call("POST", "/keys", {"label": "pipeline"}, token, 201)["key"]


class Model:
    def __init__(self, key, classes, id=None):
        """Creates a model, unless it's given the id of one."""
        id = id or call("POST", "/models", {"name": "pets", "classes": classes}, key, 201)["id"]
        self.key, self.path = key, f"/models/{id}"

    def get(self, path=""):
        return call("GET", self.path + path, token=self.key)

    def post(self, path, body=None, status=200):
        return call("POST", self.path + path, body, self.key, status)

    def put(self, path, body, status=200):
        return call("PUT", self.path + path, body, self.key, status)

    def delete(self, path, status=204):
        return call("DELETE", self.path + path, token=self.key, status=status)

    def await_fit(self, seconds=120, has_failed=False):
        deadline = time.monotonic() + seconds
        while (shown := self.get())["status"] != "ready":
            assert has_failed or not shown["failing"], "a try at the fit failed"
            assert time.monotonic() < deadline, "the fit didn't finish"
            time.sleep(0.01)
        assert not shown["failing"]


def noisy_samples(rng, count, classes, digits=17):
    """A so-so classifier's output. Fewer digits make more ties."""
    labels = [rng.randrange(classes) for _ in range(count)]
    return [
        {"scores": [round(rng.gauss(c == label, 1), digits) for c in range(classes)], "label": label}
        for label in labels
    ]


def distinct_batches(rng, count, classes):
    """The bodies of `count` of the largest batches, held back. No two scores tie, which takes the
    most memory to fit.

    Drawing every batch's scores would be slow, so one batch is drawn, with a `#` after each score's
    last digit. Each body has its own number there, as three more digits."""
    labels = [rng.randrange(classes) for _ in range(250_000 // classes)]
    scores = lambda label: ",".join(f"{rng.gauss(c == label, 1):.11f}#" for c in range(classes))
    samples = ",".join(f'{{"scores":[{scores(label)}],"label":{label}}}' for label in labels)
    template = f'{{"samples":[{samples}],"refit":false}}'.encode()
    return (template.replace(b"#", b"%03d" % number) for number in range(count))
