// The small catalogs that several scenes start from.
import sql
import server/db { Schema }
import server/scenarios { Reply, TestClient }
import ../database
import ../main { with_rows }
import ./lab {
  add_file, add_inputs, add_member, add_project, add_run, add_tool, apply, post_run, propose, want,
}

// Ann's tool 1 made file 2 from file 1, and file 3 from that. Her project 1 wants file 3, and
// nothing makes file 4.
pub fn set_up_pipeline() -> TestClient {
  (ann, tool) = (add_member("ann"), add_tool("pipeline"))
  for (path, bytes) in [("/reads", 1000), ("/bam", 200), ("/vcf", 30), ("/log", 4)] {
    _ = add_file(ann, path, bytes)
  }

  _ = [add_run(ann, tool, [1], [2]), add_run(ann, tool, [2], [3])]
  expect want(ann, add_project(ann), [3]).status() == 204
  ann
}

pub type Use = read_by_run | made_by_run | added_to_run | wanted | selected

// Uses file 5, in the pipeline's lab.
pub fn start_use(client: TestClient, use: Use) -> Reply {
  match use {
    :read_by_run => post_run(client, 1, [5], [4])
    :made_by_run => post_run(client, 1, [4], [5])
    :added_to_run => add_inputs(client, 1, [5])
    :wanted => want(client, 1, [5])
    :selected => propose(client, [5])
  }
}

// Ann's files 1 and 2 can each be made from the other, and her project wants both.
pub fn set_up_twins() -> TestClient {
  (ann, tool) = (add_member("ann"), add_tool("samtools"))
  (bam, cram) = (add_file(ann, "/a.bam", 90), add_file(ann, "/a.cram", 50))
  _ = [add_run(ann, tool, [bam], [cram]), add_run(ann, tool, [cram], [bam])]
  expect want(ann, add_project(ann), [bam, cram]).status() == 204
  ann
}

// Files 2 and 3 are both made from file 1, and Ann's project wants them.
pub fn set_up_two_results() -> TestClient {
  (ann, tool) = (add_member("ann"), add_tool("pipeline"))
  (a, b, c) = (add_file(ann, "/a", 1), add_file(ann, "/b", 1), add_file(ann, "/c", 1))
  _ = [add_run(ann, tool, [a], [b]), add_run(ann, tool, [a], [c])]
  expect want(ann, add_project(ann), [b, c]).status() == 204
  ann
}

// Ann's run 1 made a BAM and a log, files 2 and 3, from file 1. She wants the BAM, and has
// discarded the log.
pub fn set_up_bam_without_log() -> TestClient {
  (ann, tool) = (add_member("ann"), add_tool("bwa"))
  for (path, bytes) in [("/reads", 90), ("/bam", 40), ("/log", 1)] {
    _ = add_file(ann, path, bytes)
  }

  expect post_run(ann, tool, [1], [2, 3]).status() == 201
  expect want(ann, add_project(ann), [2]).status() == 204
  expect apply(ann, propose(ann, [3])).status() == 200
  ann
}

// Runs make Ann's files 1 to 3 each from the last, and her project 1 wants nothing.
pub fn set_up_chain() -> TestClient {
  (ann, tool) = (add_member("ann"), add_tool("pipeline"))
  (a, b, c) = (add_file(ann, "/a", 1), add_file(ann, "/b", 10), add_file(ann, "/c", 100))
  _ = [add_run(ann, tool, [a], [b]), add_run(ann, tool, [b], [c]), add_project(ann)]
  ann
}

// Ann's sample, as files 1 to 6: ref, reads, sam, bam, cram and vcf. Her project 1 wants the VCF.
// Run 4 makes the BAM again from the CRAM.
pub fn set_up_sample() -> TestClient {
  (ann, tool) = (add_member("ann"), add_tool("pipeline"))
  ref = add_file(ann, "/lab/ref", 3)
  (reads, sam) = (add_file(ann, "/lab/s1/reads", 50), add_file(ann, "/lab/s1/sam", 300))
  (bam, cram) = (add_file(ann, "/lab/s1/bam", 70), add_file(ann, "/lab/s1/cram", 18))
  vcf = add_file(ann, "/lab/s1/vcf", 5)
  _ = [add_run(ann, tool, [reads, ref], [sam]), add_run(ann, tool, [sam], [bam])]
  _ = [add_run(ann, tool, [bam, ref], [cram]), add_run(ann, tool, [cram, ref], [bam])]
  _ = add_run(ann, tool, [bam, ref], [vcf])
  expect want(ann, add_project(ann), [vcf]).status() == 204
  ann
}

// Beside the sample, Bob has account 3 and two files that can each be made from the other.
pub fn add_neighbor() -> TestClient {
  bob = add_member("bob")
  (x, y) = (add_file(bob, "/lab/s10/x", 400), add_file(bob, "/lab/s10/y", 400))
  _ = [add_run(bob, 1, [x], [y]), add_run(bob, 1, [y], [x])]
  bob
}

pub const reads_id = 1
pub const bam_id = 2
pub const ref_id = 3

// Returns Ann and Bob. Her run 1 was recorded without his reference, and her project 1 wants the
// BAM.
pub fn set_up_forgotten_ref() -> (TestClient, TestClient) {
  (ann, bob, tool) = (add_member("ann"), add_member("bob"), add_tool("bwa"))
  _ = [add_file(ann, "/lab/reads", 50), add_file(ann, "/lab/bam", 70), add_file(bob, "/lab/ref", 3)]
  _ = add_run(ann, tool, [reads_id], [bam_id])
  expect want(ann, add_project(ann), [bam_id]).status() == 204
  (ann, bob)
}

// Run 2 makes it from the reference.
pub fn add_index(ann: TestClient) -> Int {
  index = add_file(ann, "/lab/index", 8)
  _ = add_run(ann, 1, [ref_id], [index])
  index
}

// Tool 1 made file 2 from file 1, and tool 2 made file 3 from that. Only file 1 is stored, and
// nothing makes file 4.
pub fn with_discarded_files(migrations: [db.Step] = database.Migrations.steps, scene: fn()) {
  rows: [Sql] = [
    """
      insert into file (path, bytes, owner_id, is_stored) values
        ('/reads', 1, 1, true), ('/bam', 1, 1, false), ('/vcf', 1, 1, false), ('/log', 1, 1, false)
      """,
    "insert into tool (name) values ('bwa'), ('gatk')",
    "insert into run (tool_id, command) values (1, 'align'), (2, 'call')",
    "insert into run_input values (1, 1), (2, 2)",
    "insert into run_output values (1, 2), (2, 3)",
  ]

  with_rows(rows, migrations, scene)
}
