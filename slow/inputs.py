#!/usr/bin/env python3
"""Times added inputs on the catalogs that README.md gives figures for. It takes a minute or two.

    stet build && PORT=8090 PROGRAM=tmp/main kit/bin/with-database slow/inputs.py

The database has to be empty, so set DATA to a new folder.
"""
import pathlib, sys

sys.path.append(str(pathlib.Path(__file__).parent.parent / "test"))
from lab import *


def million_inputs():
    """A wanted, discarded file's run gains the last 10,000 of a million inputs."""
    vcfs, joint = add_files("wide/vcf", 1_000_000, 5), add_files("wide/joint", 1, 40)
    run = add_run(vcfs[:1], joint)
    want(joint)
    clean_up(joint)
    add_inputs_in_bulk(run, vcfs[1:-MOST_FILES])
    assert add_inputs(run, vcfs[-MOST_FILES:])["inputs"] == vcfs
    assert steps_for(joint[0])[0]["inputs"] == vcfs
    assert call("GET", f"/runs?input={vcfs[-1]}")["items"][0]["inputs"] == vcfs
    assert clean_up(vcfs[-MOST_FILES:])["freed_bytes"] == 0
    restore(joint[0])
    assert apply(sweep(1, include_wanted=True))["freed_bytes"] == 40


def many_discarded():
    restore_all()
    bams = add_discarded_bams("old", 300_000)
    analyze(RECIPE_TABLES + ["want"])
    run = run_that_makes(bams[0])
    assert len(add_inputs(run, bams[-MOST_FILES:])["inputs"]) == MOST_FILES + 1


play([million_inputs, many_discarded])
