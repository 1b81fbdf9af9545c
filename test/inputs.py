#!/usr/bin/env python3
"""Adds inputs to runs through the built server, at full size and for many callers at once."""
from lab import *


def racing_inputs():
    """Each wanted, discarded file's run gains the next file in a ring, all at once. One has to be refused."""
    reads, bams = add_files("ring-reads", 8, 1), add_files("ring-bam", 8, 1)
    runs = [add_run([source], [bam]) for source, bam in zip(reads, bams)]
    want(bams)
    clean_up(bams)
    calls = [("POST", f"/runs/{run}/inputs", {"files": [bam]}) for run, bam in zip(runs, bams[1:] + bams[:1])]
    statuses = at_once(lambda each: status_of(*each), calls)
    assert sorted(statuses) == [200] * 7 + [409], statuses
    assert sorted(len(steps_for(bam)) for bam in bams) == list(range(1, 9))


def small_lab():
    """The connections plan their statements now, and keep those plans for the large catalog below."""
    reads, bam = add_files("small-reads", 60, 1), add_files("small-bam", 1, 1)
    run = add_run(reads[:1], bam)
    for table in ["file", "want", "run", "run_input", "run_output"]:
        sql(f"alter table {table} set (autovacuum_enabled = off); analyze {table}")
    at_once(lambda file: add_inputs(run, [file]), reads * 3)
    assert call("GET", f"/runs/{run}")["inputs"] == reads


def widened_run():
    """A joint call of 10,000 VCFs gains its reference, and then as many discarded files as a request holds."""
    vcfs, joint, ref = add_files("wide-vcf", MOST_FILES, 5), add_files("wide-joint", 1, 40), add_files("wide-ref", 1, 3)
    run = add_run(vcfs, joint)
    assert add_inputs(run, ref)["inputs"] == vcfs + ref

    indexes, lost = add_files("wide-index", MOST_FILES, 1), add_files("wide-lost", 1, 1)
    add_runs("index", vcfs, indexes)
    want(joint)
    clean_up(indexes)
    clean_up(joint + lost)
    assert add_inputs(run, indexes[1:] + lost, 409)["files"] == joint
    assert add_inputs(run, indexes)["inputs"] == vcfs + ref + indexes
    steps = steps_for(joint[0])
    assert len(steps) == MOST_FILES + 1 and steps[-1]["id"] == run
    assert outcomes(propose(vcfs[1:] + ref)) == ["rescued"] * MOST_FILES


play([racing_inputs, small_lab, widened_run])
