#!/usr/bin/env python3
"""Times sweeps on the catalogs that README.md gives figures for. It takes a few minutes.

    stet build && PORT=8090 PROGRAM=tmp/main kit/bin/with-database slow/sweeps.py

The database has to be empty, so set DATA to a new folder.
"""
import pathlib, sys

sys.path.append(str(pathlib.Path(__file__).parent.parent / "test"))
from lab import *


def sweep_and_apply(count, **terms):
    report = sweep(10**18, **terms)
    assert len(report["files"]) == count, len(report["files"])
    apply(report)


def shared_results():
    """The BAMs lead through 100,000 discarded results to a summary, which can go along with them."""
    _, bams = add_samples("shared", MOST_FILES - 1)
    results, summary = add_files("shared/result", 100_000, 1), add_files("shared/summary", 1, 1)
    for batch in batches(results):
        add_run(bams, batch)
    add_run(results[::MOST_FILES], summary)
    discard_in_bulk(results)
    sweep(10**18, 409, under="/shared/bam")
    sweep_and_apply(MOST_FILES, max_depth=3)


def many_discarded():
    restore_all()
    add_samples("old/stored", MOST_FILES)
    add_discarded_bams("old/discarded", 300_000, are_wanted=False)
    analyze(RECIPE_TABLES)
    sweep_and_apply(MOST_FILES, under="/old")


def many_stored():
    restore_all()
    add_samples("new", 700_000)
    analyze(RECIPE_TABLES)
    assert call("GET", "/space")["files"] > 2_000_000
    sweep_and_apply(MOST_FILES)
    call("PATCH", "/tools/1", {"is_available": False})
    sweep(1, 409)


play([shared_results, many_discarded, many_stored])
