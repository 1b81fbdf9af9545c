#!/usr/bin/env python3
"""Catalogs in which one run or one file has all of the inputs or the outputs."""
from lopsided import *


def one_run_reads_all():
    files = add_files("wide", MANY, 1)
    run = add_run(files[1:2], files[:1])
    add_inputs_in_bulk(run, files[2:])


def one_run_makes_all():
    files = add_files("wide", MANY, 1)
    run = add_run(files[:1], files[1:2])
    sql(f"insert into run_output select {run}, generate_series({files[2]}, {files[-1]})")


def all_runs_are_alike():
    source, result = add_files("common", 2, 1)
    sql(f"""insert into run (tool_id, command) select 1, 'again' from generate_series(1, {MANY});
            insert into run_input select id, {source} from run;
            insert into run_output select id, {result} from run""")


play(map(after, [one_run_reads_all, one_run_makes_all, all_runs_are_alike]))
