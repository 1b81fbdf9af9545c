import random
import ./catalog { Run }
import ./model { SmallCatalog, SmallId, catalog_of, run, some_files }

// Each file has one byte. Like the ledger, this only loads the recipes that bear on a batch.
fn chosen(
  facts: Catalog,
  files: [FileId],
  max_depth: Size,
  goal: Int = 1_000_000,
  batch_size: Size = 100_000,
) -> List<FileId> {
  candidates = files.map(id => Candidate { id, bytes: 1 })
  choose(candidates, goal, max_depth, batch_size: batch_size, load: selected => {
    at_risk = facts.discarded.union(Set.of(selected))
    runs = facts.runs.filter(each => each.outputs.any(file => at_risk.has(file)))
    Catalog { discarded: facts.discarded, wanted: Set(), runs }
  })
}

test "a chain keeps a file after each stretch of max_depth" {
  chain = catalog_of(List.filled_by(7, at => run(at, [at], [at + 1])))
  files = List.filled_by(8, at => at)
  expect chosen(chain, files, max_depth: 1) == [1, 3, 5, 7]
  expect chosen(chain, files, max_depth: 2) == [1, 2, 4, 5, 7]
  expect chosen(chain, files, max_depth: 2, goal: 3) == [1, 2, 4]
}

test "of two files that make each other, one stays at any depth" {
  pair = catalog_of([run(10, [1], [2]), run(20, [2], [1])])
  expect chosen(pair, [2, 1], max_depth: each(1, 10)) == [2]
}

test "choosing stops at 10,000 files" {
  files = List.filled_by(10_001, at => at)
  expect chosen(catalog_of([run(1, [-1], files)]), files, max_depth: 1) == files[..10_000]
}

fn check_choice(facts: Catalog, selected: [FileId], max_depth: Size, batch_size: Size) {
  files = Set.of(selected).difference(facts.discarded).keys()
  expect chosen(facts, files, max_depth, batch_size: batch_size) == model.swept_files(
    facts.runs,
    facts.discarded.keys(),
    files.map(id => (id, 1)),
    99,
    max_depth,
  )
}

test "the choice is the model's" (small: SmallCatalog, selected: List<SmallId>) {
  check_choice(model.build(small), model.widened(selected), each(1, 2, 10), batch_size: 9)
}

test "the same holds in larger, tangled catalogs, in batches of any size" {
  var rng = random.new(1)
  for _ in 0..1000 {
    facts = catalog_of(model.tangled_runs(edit rng), discarded: some_files(edit rng, rng.below(15)))
    check_choice(facts, some_files(edit rng, 40), 1 + rng.below(5), 1 + rng.below(20))
  }
}

// ## Cohorts with many shared results

const samples = 10_000
const bams: List<FileId> = List.filled_by(samples, at => at)

// File -1 is made from all of the BAMs by each of the joint runs, and 100,000 results from that.
// They're all discarded.
fn cohort(joint_runs: Size) -> Catalog {
  results = List.filled_by(100_000, at => 10 * samples + at)
  runs = List.filled_by(joint_runs, _ => run(0, bams, [-1])) + [run(0, [-1], results)]
  catalog_of(runs, discarded: [-1] + results)
}

test "a cohort is tried in time, though just one of its many results would end up too deep" {
  var facts = cohort(joint_runs: each(1, 3))
  for bam in bams { facts.runs.push(run(0, [samples + bam], [bam])) }
  facts.runs.push(run(0, [15 * samples], [-2]))
  facts.discarded.add(-2)
  expect chosen(facts, bams, max_depth: 3) == []
}

test "a cohort is tried in time, though each BAM is only found to be needed for its twin" {
  var facts = cohort(joint_runs: 1)
  for bam in bams {
    facts.runs.extend([run(0, [bam], [samples + bam]), run(0, [samples + bam], [bam])])
    facts.discarded.add(samples + bam)
  }

  if each(false, true) { facts.runs.reverse() }
  expect chosen(facts, bams, max_depth: 10) == []
}
