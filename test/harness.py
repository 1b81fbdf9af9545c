"""What the scripts share: the built server, calls to it, and bulk entries in its database."""
import contextlib, http.client, itertools, json, os, subprocess, threading, time, uuid
from concurrent.futures import ThreadPoolExecutor

MOST_FILES, MOST_BYTES = 10_000, 10**14
TOKEN = "a token for this script alone"

# The copies of the server take the calls in turn.
ports, call_numbers = [], itertools.count()


def call(method, path, body=None, status=200):
    connection = http.client.HTTPConnection("127.0.0.1", ports[next(call_numbers) % len(ports)], timeout=150)
    headers = {"authorization": f"Bearer {TOKEN}", "content-type": "application/json"}
    began = time.time()
    connection.request(method, path, body and json.dumps(body), headers)
    reply = connection.getresponse()
    text = reply.read()
    connection.close()
    if time.time() - began > 0.5:
        print(f"{method} {path}: {time.time() - began:.1f} s, {len(text)} bytes", flush=True)
    assert status in (None, reply.status), (method, path, reply.status, text[:300])
    return reply.status if status is None else json.loads(text or "null")


def sql(text):
    command = ["psql", os.environ["DATABASE_URL"], "-qtAv", "ON_ERROR_STOP=1", "-c", text]
    return subprocess.run(command, check=True, stdout=subprocess.PIPE, text=True).stdout.strip()


def add_files(prefix, count, size):
    """Enters files in bulk, and returns their ids."""
    sql(f"""insert into file (path, bytes, owner_id)
            select '/{prefix}/' || n, {size}, 1 from generate_series(1, {count}) n""")
    first = call("GET", f"/files?path=/{prefix}/1")["items"][0]["id"]
    return list(range(first, first + count))


def add_runs(name, inputs, outputs, tool=1):
    """Records a run from each input to the output beside it. Both lists are ranges of ids."""
    sql(f"""with added as (
              insert into run (tool_id, command)
              select {tool}, '{name} ' || n from generate_series(0, {len(inputs) - 1}) n
              returning id, split_part(command, ' ', 2)::bigint n),
            read as (insert into run_input select id, {inputs[0]} + n from added)
            insert into run_output select id, {outputs[0]} + n from added""")


def add_run(inputs, outputs):
    run = {"tool_id": 1, "command": "x" * 8192, "inputs": inputs, "outputs": outputs}
    return call("POST", "/runs", run, 201)["id"]


def add_inputs(run, files, status=200):
    return call("POST", f"/runs/{run}/inputs", {"files": files}, status)


def batches(files):
    return [files[at:at + MOST_FILES] for at in range(0, len(files), MOST_FILES)]


def want(files):
    for batch in batches(files):
        call("POST", "/projects/1/wants", {"files": batch}, 204)


def propose(files):
    return call("POST", "/cleanups", {"files": files}, 201)


def clean_up(files):
    return call("POST", f"/cleanups/{propose(files)['id']}/apply")


def record_sample(ref):
    """Enters a new sample's reads and BAM, and their run. Returns the BAM."""
    reads, bam = (call("POST", "/files", {"path": f"/samples/{uuid.uuid4()}", "bytes": size}, 201)["id"]
                  for size in [50, 60])
    add_run([reads, ref], [bam])
    return bam


@contextlib.contextmanager
def meanwhile(work, pause):
    """Has another caller repeat its work until the block ends. Fails if that does."""
    ended = threading.Event()

    def repeat():
        while not ended.wait(pause):
            work()

    with ThreadPoolExecutor(1) as pool:
        caller = pool.submit(repeat)
        try:
            yield
        finally:
            ended.set()
        caller.result()


@contextlib.contextmanager
def within(seconds):
    began = time.time()
    yield
    assert time.time() - began < seconds, f"that took {time.time() - began:.0f} s"


def wait_until_up():
    for _ in range(600):
        try:
            if all(call("GET", "/tools", status=None) == 200 for _ in ports):
                return
        except ConnectionError:
            pass
        time.sleep(0.1)
    raise SystemExit("the server didn't start")


def play(scenes, copies=1):
    """Starts the server, gives it tool 1 and project 1, and runs the scenes in turn."""
    ports.extend(int(os.environ["PORT"]) + copy for copy in range(copies))
    with open("server.log", "w") as log:
        servers = [subprocess.Popen([os.environ["PROGRAM"]], stderr=log,
                                    env={**os.environ, "ADMIN_TOKEN": TOKEN, "PORT": str(port)}) for port in ports]
    try:
        wait_until_up()
        call("POST", "/tools", {"name": "pipeline"}, 201)
        call("POST", "/projects", {"name": "cohort"}, 201)
        for scene in scenes:
            print(scene.__name__, flush=True)
            scene()
    except AssertionError:
        print(*open("server.log").readlines()[-10:], sep="")
        raise
    finally:
        for server in servers:
            server.terminate()
            server.wait()
