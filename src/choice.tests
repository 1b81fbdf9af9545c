import random
import ./catalog { Run }
import ./model { SmallCatalog, SmallId, catalog_of, run, some_files }

// Each file has one byte. Like the ledger, this only loads the recipes that bear on a batch.
fn chosen(
  facts: Catalog,
  files: [FileId],
  max_depth: Size,
  goal: Int = 1_000_000,
  batch_size: Size = 100_000,
) -> List<FileId> {
  candidates = files.map(id => Candidate { id, bytes: 1 })
  choose(candidates, goal, max_depth, batch_size: batch_size, load: selected => {
    at_risk = facts.discarded.union(Set.of(selected))
    runs = facts.runs.filter(each => each.outputs.any(file => at_risk.has(file)))
    Catalog { discarded: facts.discarded, wanted: Set(), runs }
  })
}

test "a chain keeps a file after each stretch of max_depth" {
  chain = catalog_of(List.filled_by(7, at => run(at, [at], [at + 1])))
  files = List.filled_by(8, at => at)
  expect chosen(chain, files, max_depth: 1) == [1, 3, 5, 7]
  expect chosen(chain, files, max_depth: 2) == [1, 2, 4, 5, 7]
  expect chosen(chain, files, max_depth: 2, goal: 3) == [1, 2, 4]
}

test "of two files that make each other, one stays at any depth" {
  pair = catalog_of([run(10, [1], [2]), run(20, [2], [1])])
  expect chosen(pair, [2, 1], max_depth: each(1, 10)) == [2]
}

test "choosing stops at 10,000 files" {
  files = List.filled_by(10_001, at => at)
  expect chosen(catalog_of([run(1, [-1], files)]), files, max_depth: 1) == files[..10_000]
}

fn check_choice(facts: Catalog, selected: [FileId], max_depth: Size, batch_size: Size) {
  files = Set.of(selected).difference(facts.discarded).keys()
  expect chosen(facts, files, max_depth, batch_size: batch_size) == model.swept_files(
    facts.runs,
    facts.discarded.keys(),
    files.map(id => (id, 1)),
    99,
    max_depth,
  )
}

test "the choice is the model's" (small: SmallCatalog, selected: List<SmallId>) {
  check_choice(model.build(small), model.widened(selected), each(1, 2, 10), batch_size: 9)
}

test "the same holds in larger, tangled catalogs, in batches of any size" {
  var rng = random.new(1)
  for _ in 0..1000 {
    facts = catalog_of(model.tangled_runs(edit rng), discarded: some_files(edit rng, rng.below(15)))
    check_choice(facts, some_files(edit rng, 40), 1 + rng.below(5), 1 + rng.below(20))
  }
}
