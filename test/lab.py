"""What the scripts do in a lab. Everything belongs to the admin, and project 1 does the wanting."""
import uuid
from harness import *

MOST_FILES, MOST_BYTES = 10_000, 10**14


# Requests

def add_file(path, size=1):
    return call("POST", "/files", {"path": path, "bytes": size}, 201)["id"]


def add_tool(name):
    return call("POST", "/tools", {"name": name}, 201)["id"]


def add_run(inputs, outputs, tool=1, command="x" * 8192):
    run = {"tool_id": tool, "command": command, "inputs": inputs, "outputs": outputs}
    return call("POST", "/runs", run, 201)["id"]


def add_inputs(run, files, status=200):
    return call("POST", f"/runs/{run}/inputs", {"files": files}, status)


def run_that_makes(file):
    return call("GET", f"/runs?output={file}")["items"][0]["id"]


def steps_for(file):
    return call("GET", f"/files/{file}/rebuild")["steps"]


def record_sample(ref):
    """Enters a new sample's reads and BAM, and their run. Returns the BAM."""
    reads, bam = (add_file(f"/samples/{uuid.uuid4()}", size) for size in [50, 60])
    add_run([reads, ref], [bam])
    return bam


def batches(files):
    return [files[at:at + MOST_FILES] for at in range(0, len(files), MOST_FILES)]


def want(files):
    for batch in batches(files):
        call("POST", "/projects/1/wants", {"files": batch}, 204)


def propose(files):
    return call("POST", "/cleanups", {"files": files}, 201)


def sweep(goal, status=201, **terms):
    return call("POST", "/sweeps", {"bytes": goal, **terms}, status)


def apply(report):
    return call("POST", f"/cleanups/{report['id']}/apply")


def apply_at_once(reports):
    """Returns the statuses."""
    return at_once(lambda report: status_of("POST", f"/cleanups/{report['id']}/apply"), reports)


def clean_up(files):
    return apply(propose(files))


def restore(file):
    call("POST", f"/files/{file}/restore")


# Reports

def outcomes(report):
    return [entry["outcome"] for entry in report["files"]]


def rescued(report):
    return [entry["file"]["id"] for entry in report["files"] if entry["outcome"] == "rescued"]


def chosen(report):
    """Returns a sweep's files, which all have to be rebuildable."""
    assert set(outcomes(report)) == {"rebuildable"}
    return [entry["file"]["id"] for entry in report["files"]]


# Changes in bulk, which go straight to the database. Each list of files is a range of ids.

def add_files(prefix, count, size):
    """Returns their ids."""
    sql(f"""insert into file (path, bytes, owner_id)
            select '/{prefix}/' || n, {size}, 1 from generate_series(1, {count}) n""")
    first = call("GET", f"/files?path=/{prefix}/1")["items"][0]["id"]
    return list(range(first, first + count))


def add_runs(name, inputs, outputs, tool=1):
    """Records a run from each input to the output beside it."""
    sql(f"""with added as (
              insert into run (tool_id, command)
              select {tool}, '{name} ' || n from generate_series(0, {len(inputs) - 1}) n
              returning id, split_part(command, ' ', 2)::bigint n),
            read as (insert into run_input select id, {inputs[0]} + n from added)
            insert into run_output select id, {outputs[0]} + n from added""")


def add_samples(prefix, count):
    """Returns the reads, and the BAMs that are made from them."""
    reads, bams = add_files(f"{prefix}/reads", count, 50), add_files(f"{prefix}/bam", count, 70)
    add_runs("align", reads, bams)
    return reads, bams


def add_inputs_in_bulk(run, files):
    sql(f"insert into run_input select {run}, generate_series({files[0]}, {files[-1]})")


def want_in_bulk(files):
    sql(f"insert into want select 1, generate_series({files[0]}, {files[-1]})")


def discard_in_bulk(files):
    sql(f"update file set is_stored = false where id between {files[0]} and {files[-1]}")


def restore_all():
    """A script's scenes share a catalog, and each cleanup reads all of its discarded files.

    So a scene starts with this if it should only meet the ones that it discards itself.
    """
    sql("update file set is_stored = true where not is_stored")


def add_discarded_bams(prefix, count, are_wanted=True):
    """Each can be rebuilt from its own stored reads. Returns their ids."""
    _, bams = add_samples(prefix, count)
    if are_wanted:
        want_in_bulk(bams)
    discard_in_bulk(bams)
    return bams


# The planner's statistics

RECIPE_TABLES = ["file", "run", "run_input", "run_output"]


def analyze(tables, vacuum=False):
    sql(f"{'vacuum ' if vacuum else ''}analyze {', '.join(tables)}")


def plan_while_small(tables, request, items):
    """Has the connections plan a request's statements now, and keep those plans as the tables grow."""
    add_discarded_bams("earlier", 8)
    for table in tables:
        sql(f"alter table {table} set (autovacuum_enabled = off)")
    analyze(tables)
    at_once(request, items)
