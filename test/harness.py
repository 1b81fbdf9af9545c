"""Starts the built server for a script, and sends it calls and its database SQL."""
import contextlib, http.client, itertools, json, os, subprocess, threading, time
from concurrent.futures import ThreadPoolExecutor

TOKEN = "a token for this script alone"

# The copies of the server take the calls in turn.
ports, call_numbers = [], itertools.count()


def send(method, path, body):
    connection = http.client.HTTPConnection("127.0.0.1", ports[next(call_numbers) % len(ports)], timeout=150)
    headers = {"authorization": f"Bearer {TOKEN}", "content-type": "application/json"}
    began = time.time()
    connection.request(method, path, body and json.dumps(body), headers)
    reply = connection.getresponse()
    text = reply.read()
    connection.close()
    if time.time() - began > 0.5:
        print(f"{method} {path}: {time.time() - began:.1f} s, {len(text)} bytes", flush=True)
    return reply.status, text


def call(method, path, body=None, status=200):
    """Returns the reply's body, and fails unless it has that status."""
    got, text = send(method, path, body)
    assert got == status, (method, path, got, text[:300])
    return json.loads(text or "null")


def status_of(method, path, body=None):
    return send(method, path, body)[0]


def sql(text):
    command = ["psql", os.environ["DATABASE_URL"], "-qtAv", "ON_ERROR_STOP=1", "-c", text]
    return subprocess.run(command, check=True, stdout=subprocess.PIPE, text=True).stdout.strip()


def at_once(work, items, callers=8):
    """Has several callers do the work for each item, and returns their results in order."""
    with ThreadPoolExecutor(callers) as pool:
        return list(pool.map(work, items))


@contextlib.contextmanager
def meanwhile(work, pause):
    """Has another caller repeat its work until the block ends. Fails if that does."""
    ended = threading.Event()

    def repeat():
        while not ended.wait(pause):
            work()

    with ThreadPoolExecutor(1) as pool:
        caller = pool.submit(repeat)
        try:
            yield
        finally:
            ended.set()
        caller.result()


@contextlib.contextmanager
def within(seconds):
    began = time.time()
    yield
    assert time.time() - began < seconds, f"that took {time.time() - began:.0f} s"


def wait_until_up():
    for _ in range(600):
        try:
            if all(status_of("GET", "/tools") == 200 for _ in ports):
                return
        except ConnectionError:
            pass
        time.sleep(0.1)
    raise SystemExit("the server didn't start")


def play(scenes, copies=1):
    """Starts the server, gives it tool 1 and project 1, and runs the scenes in turn."""
    ports.extend(int(os.environ["PORT"]) + copy for copy in range(copies))
    with open("server.log", "w") as log:
        servers = [subprocess.Popen([os.environ["PROGRAM"]], stderr=log,
                                    env={**os.environ, "ADMIN_TOKEN": TOKEN, "PORT": str(port)}) for port in ports]
    try:
        wait_until_up()
        call("POST", "/tools", {"name": "pipeline"}, 201)
        call("POST", "/projects", {"name": "cohort"}, 201)
        for scene in scenes:
            print(scene.__name__, flush=True)
            scene()
    except AssertionError:
        print(*open("server.log").readlines()[-10:], sep="")
        raise
    finally:
        for server in servers:
            server.terminate()
            server.wait()
