#!/usr/bin/env python3
"""Has a few callers work at once among 300,000 wanted, discarded BAMs. It takes a few minutes.

    stet build && PORT=8090 PROGRAM=tmp/main kit/bin/with-database slow/callers.py

The database has to be empty, so set DATA to a new folder.
"""
import pathlib, sys

sys.path.append(str(pathlib.Path(__file__).parent.parent / "test"))
from lab import *

SAMPLES, REF = 300_000, 1


def old_samples():
    assert add_files("ref", 1, 3) == [REF]
    add_discarded_bams("old", SAMPLES)
    analyze(RECIPE_TABLES + ["want"], vacuum=True)


def forgotten_reference():
    """Four callers at a time add the reference to 16 runs."""
    runs = at_once(lambda run: add_inputs(run, [REF]), range(1, 17), callers=4)
    assert all(len(call("GET", f"/runs/{run['id']}")["inputs"]) == 2 for run in runs)


def beside_a_pipeline():
    """Sweeps and applies, while a pipeline records its samples."""
    _, bams = add_samples("new", 1000)
    scratch = add_files("scratch", 3, 1)
    sql(f"insert into run_input select id, {REF} from run on conflict do nothing")
    analyze(RECIPE_TABLES + ["want"], vacuum=True)

    with meanwhile(lambda: record_sample(REF), pause=0.2):
        for _ in range(3):
            assert chosen(sweep(70)) == bams[-1:]
    with meanwhile(lambda: want([record_sample(REF)]), pause=1):
        for file in scratch:
            assert clean_up([file])["freed_bytes"] == 1


play([old_samples, forgotten_reference, beside_a_pipeline])
