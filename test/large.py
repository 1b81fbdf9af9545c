#!/usr/bin/env python3
"""Runs the built server on a large catalog, with the largest selections and many callers at once."""
from concurrent.futures import ThreadPoolExecutor
from harness import *

SAMPLES = 20_000


def rescued(report):
    return [entry["file"]["id"] for entry in report["files"] if entry["outcome"] == "rescued"]


def pipeline():
    """Each sample's reads make a BAM, which makes a wanted VCF. All but the reads are discarded."""
    reads, bams, vcfs = (add_files(name, SAMPLES, MOST_BYTES) for name in ["reads", "bam", "vcf"])
    aligner = call("POST", "/tools", {"name": "aligner"}, 201)["id"]
    add_runs("align", reads, bams, aligner)
    add_runs("call", bams, vcfs)
    sql("analyze file, run, run_input, run_output")
    want(vcfs)
    for batch in batches(bams + vcfs):
        assert clean_up(batch)["freed_bytes"] == len(batch) * MOST_BYTES

    assert rescued(propose(reads[:MOST_FILES])) == reads[:MOST_FILES]
    assert call("PATCH", f"/tools/{aligner}", {"is_available": False}, 409)["files"] == vcfs
    assert len(call("GET", f"/files/{vcfs[-1]}/rebuild")["steps"]) == 2


def first_cleanup():
    """The planner's statistics say that nothing is discarded, which once made a query quadratic."""
    sql("update file set is_stored = true where not is_stored")
    reads, bams, vcfs = (add_files(f"first-{name}", MOST_FILES, 1) for name in ["reads", "bam", "vcf"])
    add_runs("align", reads, bams)
    add_runs("call", bams, vcfs)
    sql("analyze file, run, run_input, run_output")
    want(vcfs)
    for files in [bams, vcfs]:
        assert clean_up(files)["freed_bytes"] == MOST_FILES
    want(bams)


def widest_run():
    inputs, outputs = add_files("joint-in", MOST_FILES, 1), add_files("joint-out", MOST_FILES, 1)
    add_run(inputs, outputs)
    want(outputs)
    assert clean_up(outputs)["rebuilds"]["next"] == outputs[0]
    assert rescued(propose(inputs)) == inputs
    run = call("GET", f"/runs?output={outputs[0]}")["items"][0]["id"]
    assert call("PATCH", f"/runs/{run}", {"is_sound": False}, 409)["files"] == outputs


def twinned_cohort():
    """Joint runs each read all of the reads. Their VCFs have BCF twins, and all are wanted and discarded."""
    sql("update file set is_stored = true where not is_stored")
    reads = add_files("cohort-reads", MOST_FILES, 900)
    for joint in range(1, 6):
        vcfs, bcfs = (add_files(f"cohort-{kind}-{joint}", MOST_FILES, 9) for kind in ["vcf", "bcf"])
        add_run(reads, vcfs)
        add_runs("pack", vcfs, bcfs)
        add_runs("unpack", bcfs, vcfs)
        results = f"id between {vcfs[0]} and {bcfs[-1]}"
        sql(f"""insert into want select 1, id from file where {results};
                update file set is_stored = false where {results}""")
        if joint in (2, 5):
            report = clean_up(reads)
            assert rescued(report) == reads and report["freed_bytes"] == 0


def longest_chain():
    chain = add_files("chain", MOST_FILES, 1)
    add_runs("next", chain[:-1], chain[1:])
    want(chain[-1:])
    report = clean_up(chain)
    assert rescued(report) == chain[:1]
    assert len(report["rebuilds"]["items"][0]["steps"]) == MOST_FILES - 1


def racing_twins():
    """Each twin has its own cleanup, and they're all applied at once. One of each pair has to stay."""
    bams, crams = add_files("twin-bam", 4, 9), add_files("twin-cram", 4, 5)
    add_runs("pack", bams, crams)
    add_runs("unpack", crams, bams)
    want(bams + crams)
    paths = [f"/cleanups/{propose([file])['id']}/apply" for file in bams + crams]
    with ThreadPoolExecutor(len(paths)) as pool:
        statuses = list(pool.map(lambda path: call("POST", path, status=None), paths))
    for at, pair in enumerate(zip(bams, crams)):
        assert sorted(statuses[at::len(bams)]) == [200, 409], statuses
        assert sum(call("GET", f"/files/{file}")["is_stored"] for file in pair) == 1


def racing_folders():
    """A folder and the paths nested in it are all entered at once, and just one gets in."""
    def enter(path):
        return call("POST", "/files", {"path": path, "bytes": 1}, None)

    with ThreadPoolExecutor(8) as pool:
        for folder in range(20):
            statuses = list(pool.map(enter, [f"/nested/{folder}" + "/a" * depth for depth in range(8)]))
            assert sorted(statuses) == [201] + [409] * 7, statuses


def busy_lab():
    """Pipelines record, want and discard their results side by side, and none is turned away."""
    def sample(name):
        reads, bam = (call("POST", "/files", {"path": f"/busy/{name}.{kind}", "bytes": 1}, 201)["id"]
                      for kind in ["fastq", "bam"])
        add_run([reads], [bam])
        want([bam])
        assert rescued(clean_up([reads, bam])) == [reads]

    with ThreadPoolExecutor(8) as pool:
        list(pool.map(sample, range(40)))


play([racing_twins, racing_folders, busy_lab, widest_run, longest_chain, pipeline, first_cleanup, twinned_cohort])
