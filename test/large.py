#!/usr/bin/env python3
"""Runs the built server on a large catalog, with the largest selections."""
from lab import *

SAMPLES = 20_000


def early_samples():
    """Pipelines record, want and discard their results side by side, and none is turned away.

    This comes first, so that the connections plan their statements while the catalog is small.
    """
    def sample(name):
        reads, bam = add_file(f"/early/{name}.fastq"), add_file(f"/early/{name}.bam")
        add_run([reads], [bam])
        want([bam])
        assert rescued(clean_up([reads, bam])) == [reads]

    at_once(sample, range(40))


def pipeline():
    """Each sample's reads make a BAM, which makes a wanted VCF. All but the reads are discarded."""
    reads, bams, vcfs = (add_files(name, SAMPLES, MOST_BYTES) for name in ["reads", "bam", "vcf"])
    aligner = add_tool("aligner")
    add_runs("align", reads, bams, aligner)
    add_runs("call", bams, vcfs)
    analyze(RECIPE_TABLES)
    want(vcfs)
    for batch in batches(bams + vcfs):
        assert clean_up(batch)["freed_bytes"] == len(batch) * MOST_BYTES

    assert rescued(propose(reads[:MOST_FILES])) == reads[:MOST_FILES]
    assert call("PATCH", f"/tools/{aligner}", {"is_available": False}, 409)["files"] == vcfs
    assert len(steps_for(vcfs[-1])) == 2


def first_cleanup():
    """The planner's statistics say that nothing is discarded, which once made a query quadratic."""
    restore_all()
    reads, bams, vcfs = (add_files(f"first-{name}", MOST_FILES, 1) for name in ["reads", "bam", "vcf"])
    add_runs("align", reads, bams)
    add_runs("call", bams, vcfs)
    analyze(RECIPE_TABLES)
    want(vcfs)
    for files in [bams, vcfs]:
        assert clean_up(files)["freed_bytes"] == MOST_FILES
    want(bams)


def widest_run():
    inputs, outputs = add_files("joint-in", MOST_FILES, 1), add_files("joint-out", MOST_FILES, 1)
    add_run(inputs, outputs)
    want(outputs)
    assert clean_up(outputs)["rebuilds"]["next"] == outputs[0]
    assert rescued(propose(inputs)) == inputs
    run = run_that_makes(outputs[0])
    assert call("PATCH", f"/runs/{run}", {"is_sound": False}, 409)["files"] == outputs


def twinned_cohort():
    """Joint runs each read all of the reads. Their VCFs have BCF twins, and all are wanted and discarded."""
    restore_all()
    reads = add_files("cohort-reads", MOST_FILES, 900)
    for joint in range(1, 6):
        vcfs, bcfs = (add_files(f"cohort-{kind}-{joint}", MOST_FILES, 9) for kind in ["vcf", "bcf"])
        add_run(reads, vcfs)
        add_runs("pack", vcfs, bcfs)
        add_runs("unpack", bcfs, vcfs)
        want_in_bulk(vcfs + bcfs)
        discard_in_bulk(vcfs + bcfs)
        if joint in (2, 5):
            report = clean_up(reads)
            assert rescued(report) == reads and report["freed_bytes"] == 0


def longest_chain():
    chain = add_files("chain", MOST_FILES, 1)
    add_runs("next", chain[:-1], chain[1:])
    want(chain[-1:])
    report = clean_up(chain)
    assert rescued(report) == chain[:1]
    assert len(report["rebuilds"]["items"][0]["steps"]) == MOST_FILES - 1


play([early_samples, widest_run, longest_chain, pipeline, first_cleanup, twinned_cohort])
