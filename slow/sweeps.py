#!/usr/bin/env python3
"""Times sweeps on the catalogs that README.md gives figures for. It takes a few minutes.

    stet build && PORT=8090 PROGRAM=tmp/main kit/bin/with-database slow/sweeps.py

The database has to be empty, so set DATA to a new folder.
"""
import pathlib, sys

sys.path.append(str(pathlib.Path(__file__).parent.parent / "test"))
from harness import *


def discard(files):
    sql(f"update file set is_stored = false where id between {files[0]} and {files[-1]}")


def sweep_and_apply(count, **terms):
    report = call("POST", "/sweeps", {"bytes": 10**18, **terms}, 201)
    assert len(report["files"]) == count, len(report["files"])
    call("POST", f"/cleanups/{report['id']}/apply")


def shared_results():
    """The BAMs lead through 100,000 discarded results to a summary, which can go along with them."""
    reads, bams = add_files("shared/reads", MOST_FILES - 1, 50), add_files("shared/bam", MOST_FILES - 1, 70)
    results, summary = add_files("shared/result", 100_000, 1), add_files("shared/summary", 1, 1)
    add_runs("align", reads, bams)
    for batch in batches(results):
        add_run(bams, batch)
    add_run(results[::MOST_FILES], summary)
    discard(results)
    call("POST", "/sweeps", {"bytes": 10**18, "under": "/shared/bam"}, 409)
    sweep_and_apply(MOST_FILES, max_depth=3)
    sql("update file set is_stored = true where not is_stored")


def many_discarded():
    reads, bams = add_files("old/reads", 310_000, 50), add_files("old/bam", 310_000, 70)
    add_runs("align", reads, bams)
    discard(bams[MOST_FILES:])
    sql("analyze file, run, run_input, run_output")
    sweep_and_apply(MOST_FILES, under="/old")
    sql("update file set is_stored = true where not is_stored")


def many_stored():
    reads, bams = add_files("new/reads", 700_000, 50), add_files("new/bam", 700_000, 70)
    add_runs("align", reads, bams)
    sql("analyze file, run, run_input, run_output")
    assert call("GET", "/space")["files"] > 2_000_000
    sweep_and_apply(MOST_FILES)
    call("PATCH", "/tools/1", {"is_available": False})
    call("POST", "/sweeps", {"bytes": 1}, 409)


play([shared_results, many_discarded, many_stored])
