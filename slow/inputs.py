#!/usr/bin/env python3
"""Times added inputs on the catalogs that README.md gives figures for. It takes a minute or two.

    stet build && PORT=8090 PROGRAM=tmp/main kit/bin/with-database slow/inputs.py

The database has to be empty, so set DATA to a new folder.
"""
import pathlib, sys

sys.path.append(str(pathlib.Path(__file__).parent.parent / "test"))
from harness import *


def million_inputs():
    """A wanted, discarded file's run gains the last 10,000 of a million inputs."""
    vcfs, joint = add_files("wide/vcf", 1_000_000, 5), add_files("wide/joint", 1, 40)
    run = add_run(vcfs[:1], joint)
    want(joint)
    clean_up(joint)
    sql(f"insert into run_input select {run}, generate_series({vcfs[1]}, {vcfs[-MOST_FILES - 1]})")
    assert add_inputs(run, vcfs[-MOST_FILES:])["inputs"] == vcfs
    assert call("GET", f"/files/{joint[0]}/rebuild")["steps"][0]["inputs"] == vcfs
    assert call("GET", f"/runs?input={vcfs[-1]}")["items"][0]["inputs"] == vcfs
    assert clean_up(vcfs[-MOST_FILES:])["freed_bytes"] == 0
    call("POST", f"/files/{joint[0]}/restore")
    report = call("POST", "/sweeps", {"bytes": 1, "include_wanted": True}, 201)
    assert call("POST", f"/cleanups/{report['id']}/apply")["freed_bytes"] == 40
    call("POST", f"/files/{joint[0]}/restore")


def many_discarded():
    reads, bams = add_files("old/reads", 300_000, 50), add_files("old/bam", 300_000, 70)
    add_runs("align", reads, bams)
    sql(f"""insert into want select 1, id from file where id >= {bams[0]};
            update file set is_stored = false where id >= {bams[0]};
            analyze file, want, run, run_input, run_output""")
    run = call("GET", f"/runs?output={bams[0]}")["items"][0]["id"]
    assert len(add_inputs(run, bams[-MOST_FILES:])["inputs"]) == MOST_FILES + 1


play([million_inputs, many_discarded])
