#!/usr/bin/env python3
"""Adds inputs to runs through the built server, at full size and for many callers at once."""
from lab import *


def additions_while_small():
    reads, bam = add_files("small-reads", 60, 1), add_files("small-bam", 1, 1)
    run = add_run(reads[:1], bam)
    plan_while_small(RECIPE_TABLES + ["want"], lambda file: add_inputs(run, [file]), reads * 3)
    assert call("GET", f"/runs/{run}")["inputs"] == reads


def widened_run():
    """A joint call of 10,000 VCFs gains its reference, and then as many discarded files as a request holds."""
    vcfs, joint, ref = add_files("wide-vcf", MOST_FILES, 5), add_files("wide-joint", 1, 40), add_files("wide-ref", 1, 3)
    run = add_run(vcfs, joint)
    assert add_inputs(run, ref)["inputs"] == vcfs + ref

    indexes, lost = add_files("wide-index", MOST_FILES, 1), add_files("wide-lost", 1, 1)
    add_runs("index", vcfs, indexes)
    want(joint)
    clean_up(indexes)
    clean_up(joint + lost)
    assert add_inputs(run, indexes[1:] + lost, 409)["files"] == joint
    assert add_inputs(run, indexes)["inputs"] == vcfs + ref + indexes
    steps = steps_for(joint[0])
    assert len(steps) == MOST_FILES + 1 and steps[-1]["id"] == run
    assert outcomes(propose(vcfs[1:] + ref)) == ["rescued"] * MOST_FILES


play([additions_while_small, widened_run])
