#!/usr/bin/env python3
"""Sends every kind of write at once, to two copies of the server.

A write that has to start again can keep losing to quicker ones, and in a large catalog it then runs
out of time. So here each has to succeed at its first try.
"""
from lab import *

TABLES = ["account", "file", "tool", "run", "run_input", "run_output", "project", "want", "cleanup", "ruling"]
SAMPLES, REF = 10_000, 1


def old_samples():
    assert add_files("ref", 1, 3) == [REF]
    _, bams = add_samples("old", SAMPLES)
    want(bams)
    clean_up(bams)


def count_writes():
    """Each statement that writes takes a number, which only stays in the table if it's committed."""
    sql("""create table written (number bigserial);
           create function note_write() returns trigger language plpgsql as
             'begin insert into written default values; return null; end'""")
    for table in TABLES:
        sql(f"create trigger noted before insert or update or delete on {table} execute function note_write()")


def researcher(name):
    """Uses each route that writes, on files that no other caller touches."""
    account = call("POST", "/accounts", {"name": name, "role": "member"}, 201)["id"]
    call("POST", f"/accounts/{account}/token", status=201)
    tool = add_tool(name)
    project = call("POST", "/projects", {"name": name}, 201)["id"]
    reads, bam = add_file(f"/{name}/reads"), add_file(f"/{name}/bam")
    run = add_run([reads], [bam], tool, command=name)
    add_inputs(run, [REF])
    assert apply(sweep(1, under=f"/{name}"))["freed_bytes"] == 1
    call("POST", f"/projects/{project}/wants", {"files": [bam]}, 204)
    assert clean_up([reads])["freed_bytes"] == 0
    restore(bam)
    call("PATCH", f"/runs/{run}", {"is_sound": False})
    call("PATCH", f"/tools/{tool}", {"is_available": False})
    call("DELETE", f"/projects/{project}/wants/{bam}", status=204)
    call("DELETE", f"/runs/{run}", status=204)
    mistake = add_file(f"/{name}/mistake")
    call("DELETE", f"/files/{mistake}", status=204)


def researchers_beside_a_pipeline():
    with meanwhile(lambda: record_sample(REF), pause=0.01):
        at_once(researcher, [f"researcher-{number}" for number in range(12)], callers=6)
    undone = sql("select max(number) - count(*) from written")
    assert undone == "0", f"{undone} statements were undone"


def racing_removals():
    """One copy removes an entry just as the other starts to use it. Just one of them succeeds."""
    uses = [
        lambda file: ("/runs", {"tool_id": 1, "command": "use", "inputs": [file], "outputs": [REF]}),
        lambda file: ("/runs", {"tool_id": 1, "command": "use", "inputs": [REF], "outputs": [file]}),
        lambda file: ("/runs/1/inputs", {"files": [file]}),
        lambda file: ("/projects/1/wants", {"files": [file]}),
        lambda file: ("/cleanups", {"files": [file]}),
    ]
    for file, use in zip(add_files("contested", 50, 1), itertools.cycle(uses)):
        calls = [("DELETE", f"/files/{file}", None), ("POST", *use(file))]
        removed, used = at_once(lambda each: status_of(*each), calls)
        assert (removed, used) == (204, 422) or (removed == 409 and used < 300), (removed, used)
        call("GET", f"/files/{file}", status=404 if removed == 204 else 200)


play([old_samples, count_writes, researchers_beside_a_pipeline, racing_removals], copies=2)
