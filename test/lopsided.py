"""Does ordinary work after Postgres has taken its statistics from a lopsided catalog.

It takes new ones once a tenth of a table has changed, so those of a large table can be wrong for a
long time. Each step here takes about a second, unless a table is scanned once for each file or run.
"""
from lab import *

TABLES = ["file", "run", "run_input", "run_output", "project", "want", "cleanup", "ruling"]
MANY, SAMPLES = 100_000, 9_000


def ordinary_work():
    reads, bams = add_samples("sample", SAMPLES)
    run = run_that_makes(bams[0])
    steps = [
        lambda: call("GET", "/runs"),
        lambda: sweep(10**9, under="/sample"),
        lambda: clean_up(bams),
        lambda: want(bams),
        lambda: clean_up(reads),
        lambda: add_inputs(run, reads[1:]),
        lambda: call("GET", "/projects/1/rebuilds"),
        lambda: call("GET", "/projects/1/wants"),
        lambda: call("DELETE", f"/files/{add_files('mistake', 1, 1)[0]}", status=204),
    ]
    for step in steps:
        with within(20):
            step()


def on_each_table(statement):
    sql(";".join(statement.format(table=table) for table in TABLES))


def after(shape):
    def scene():
        on_each_table("alter table {table} disable trigger user")  # The rules forbid truncating.
        sql(f"truncate {', '.join(TABLES)} restart identity")
        on_each_table("alter table {table} enable trigger user, set (autovacuum_enabled = off)")
        call("POST", "/projects", {"name": "cohort"}, 201)
        shape()
        analyze(TABLES)
        ordinary_work()

    scene.__name__ = shape.__name__
    return scene
