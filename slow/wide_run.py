#!/usr/bin/env python3
"""Cleans up beside a run of 100,000 inputs, with nobody tending the database. It takes a few minutes.

    stet build && PORT=8090 PROGRAM=tmp/main kit/bin/with-database slow/wide_run.py

The database has to be empty, so set DATA to a new folder.
"""
import pathlib, sys

sys.path.append(str(pathlib.Path(__file__).parent.parent / "test"))
from lab import *


def indexes_after_a_joint_call():
    vcfs, joint = add_files("vcf", 100_000, 5), add_files("joint", 1, 40)
    run = add_run(vcfs[:MOST_FILES], joint)
    for batch in batches(vcfs[MOST_FILES:]):
        add_inputs(run, batch)
    time.sleep(80)  # Autovacuum looks at the tables, and sees just one run.

    indexes = [add_file(f"/index/{at}") for at in range(9000)]
    for vcf, index in zip(vcfs, indexes):
        add_run([vcf], [index], command="index")

    with within(3):
        report = propose(indexes)
    assert outcomes(report) == ["rebuildable"] * 9000
    with within(3):
        assert apply(report)["freed_bytes"] == 9000
    with within(3):
        call("GET", "/runs")


play([indexes_after_a_joint_call])
