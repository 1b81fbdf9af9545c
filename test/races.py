#!/usr/bin/env python3
"""Sends the built server requests at once that can't all succeed."""
from lab import *


def racing_twins():
    """Each twin has its own cleanup, and they're all applied at once. One of each pair has to stay."""
    bams, crams = add_files("twin-bam", 4, 9), add_files("twin-cram", 4, 5)
    add_runs("pack", bams, crams)
    add_runs("unpack", crams, bams)
    want(bams + crams)
    statuses = apply_at_once([propose([file]) for file in bams + crams])
    for at, pair in enumerate(zip(bams, crams)):
        assert sorted(statuses[at::len(bams)]) == [200, 409], statuses
        assert sum(call("GET", f"/files/{file}")["is_stored"] for file in pair) == 1


def racing_folders():
    """A folder and the paths nested in it are all entered at once, and just one gets in."""
    def enter(path):
        return status_of("POST", "/files", {"path": path, "bytes": 1})

    for folder in range(20):
        statuses = at_once(enter, [f"/nested/{folder}" + "/a" * depth for depth in range(8)])
        assert sorted(statuses) == [201] + [409] * 7, statuses


def racing_sweeps():
    """Each link of a chain has its own sweep, and they're all applied at once. No two neighbors go."""
    chain = add_files("race", 9, 1)
    add_runs("next", chain[:-1], chain[1:])
    statuses = apply_at_once(at_once(lambda link: sweep(1, under=f"/race/{link}"), range(2, 10)))
    for at, status in enumerate(statuses):
        neighbors = statuses[max(at - 1, 0):at] + statuses[at + 1:at + 2]
        assert status == (409 if 200 in neighbors else 200), statuses


def racing_inputs():
    """Each wanted, discarded file's run gains the next file in a ring, all at once. One has to be refused."""
    reads, bams = add_files("ring-reads", 8, 1), add_files("ring-bam", 8, 1)
    runs = [add_run([source], [bam]) for source, bam in zip(reads, bams)]
    want(bams)
    clean_up(bams)
    calls = [("POST", f"/runs/{run}/inputs", {"files": [bam]}) for run, bam in zip(runs, bams[1:] + bams[:1])]
    statuses = at_once(lambda each: status_of(*each), calls)
    assert sorted(statuses) == [200] * 7 + [409], statuses
    assert sorted(len(steps_for(bam)) for bam in bams) == list(range(1, 9))


play([racing_twins, racing_folders, racing_sweeps, racing_inputs])
