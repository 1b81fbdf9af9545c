#!/usr/bin/env python3
"""Has a few callers work at once among 300,000 wanted, discarded BAMs. It takes a few minutes.

    stet build && PORT=8090 PROGRAM=tmp/main kit/bin/with-database slow/callers.py

The database has to be empty, so set DATA to a new folder.
"""
import pathlib, sys
from concurrent.futures import ThreadPoolExecutor

sys.path.append(str(pathlib.Path(__file__).parent.parent / "test"))
from harness import *

SAMPLES, REF = 300_000, 1


def old_samples():
    assert add_files("ref", 1, 3) == [REF]
    reads, bams = add_files("old/reads", SAMPLES, 50), add_files("old/bam", SAMPLES, 70)
    add_runs("align", reads, bams)
    sql(f"""insert into want select 1, id from file where id >= {bams[0]};
            update file set is_stored = false where id >= {bams[0]}""")
    sql("vacuum analyze file, want, run, run_input, run_output")


def forgotten_reference():
    """Four callers at a time add the reference to 16 runs."""
    with ThreadPoolExecutor(4) as pool:
        runs = list(pool.map(lambda run: add_inputs(run, [REF]), range(1, 17)))
    assert all(len(call("GET", f"/runs/{run['id']}")["inputs"]) == 2 for run in runs)


def beside_a_pipeline():
    """Sweeps and applies, while a pipeline records its samples."""
    reads, bams = add_files("new/reads", 1000, 50), add_files("new/bam", 1000, 70)
    add_runs("align", reads, bams)
    scratch = add_files("scratch", 3, 1)
    sql(f"insert into run_input select id, {REF} from run on conflict do nothing")
    sql("vacuum analyze file, want, run, run_input, run_output")

    with meanwhile(lambda: record_sample(REF), pause=0.2):
        for _ in range(3):
            report = call("POST", "/sweeps", {"bytes": 70}, 201)
            assert [entry["file"]["id"] for entry in report["files"]] == bams[-1:]
    with meanwhile(lambda: want([record_sample(REF)]), pause=1):
        for file in scratch:
            assert clean_up([file])["freed_bytes"] == 1


play([old_samples, forgotten_reference, beside_a_pipeline])
