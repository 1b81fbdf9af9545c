#!/usr/bin/env python3
"""Runs the built server's sweeps on large catalogs."""
import random
from lab import *


def sweeps_while_small():
    _, bams = add_samples("small", 60)
    want(bams)
    plan_while_small(["file", "want", "run_output"], lambda _: sweep(1, 409), range(200))

    # Without their recipes, no later sweep can choose these BAMs.
    sql(f"delete from run where id in (select run_id from run_output where file_id between {bams[0]} and {bams[-1]})")


def cohort():
    """10,000 samples share a reference, and a wanted joint call is made from all of their VCFs."""
    [ref] = add_files("lab/ref", 1, 3)
    sizes = {"reads": 50, "sam": 300, "bam": 70, "cram": 18, "vcf": 5}
    reads, sams, bams, crams, vcfs = (add_files(f"lab/{kind}", MOST_FILES, size) for kind, size in sizes.items())
    for name, inputs, outputs in [("align", reads, sams), ("pack", bams, crams), ("unpack", crams, bams),
                                  ("call", bams, vcfs)]:
        add_runs(name, inputs, outputs)
        sql(f"insert into run_input select id, {ref} from run where command like '{name} %'")
    add_runs("sort", sams, bams)
    joint = add_files("lab/joint", 1, 40)
    add_run(vcfs, joint)
    want(vcfs + joint)

    report = sweep(10_000_000)
    assert chosen(report) == sams and report["sweep"]["short_by"] == 7_000_000
    apply(report)
    report = sweep(10_000_000)
    assert chosen(report) == bams and apply(report)["freed_bytes"] == 700_000
    assert sweep(10_000_000, 409)["code"] == "nothing_to_free"
    assert chosen(sweep(10_000_000, include_wanted=True)) == joint


def largest_files():
    """They add up to more than 64 bits hold, and a whole batch of candidates has to be passed over."""
    source, results = add_files("huge/source", 1, 0), add_files("huge/result", MOST_FILES, MOST_BYTES - 1)
    add_run(source, results)
    unsound = add_files("huge/unsound", 100_000, MOST_BYTES)
    for batch in batches(unsound):
        add_run(source, batch)
    sql(f"update run set is_sound = false where id in (select run_id from run_output where file_id >= {unsound[0]})")

    freed = MOST_FILES * (MOST_BYTES - 1)
    assert call("GET", "/space?under=/huge")["bytes"] == freed + len(unsound) * MOST_BYTES > 2**63
    report = sweep(2**63 - 1, under="/huge")
    assert chosen(report) == results and report["sweep"]["short_by"] == 2**63 - 1 - freed


def mixed_cohorts():
    """Fifty joint runs each read another mix of the BAMs, and only the first leads to a summary."""
    _, bams = add_samples("mixed", MOST_FILES)
    results, summary = add_files("mixed/result", 100_000, 1), add_files("mixed/summary", 1, 1)
    rng = random.Random(1)
    for joint in range(50):
        add_run(rng.sample(bams, MOST_FILES // 2) if joint else bams, results[joint::50])
    add_run(results[:1], summary)
    discard_in_bulk(results + summary)
    assert sweep(1_000_000, 409, under="/mixed", max_depth=2)["code"] == "nothing_to_free"


play([sweeps_while_small, cohort, largest_files, mixed_cohorts])
