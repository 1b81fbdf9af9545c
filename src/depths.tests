import random
import ./model { catalog_of, run, some_files }

test "a shared recipe isn't blamed for what it only does along with a file's own recipe" {
  // Run 20 makes file 4 from files 1 and 2, and run 30 makes it from file 1 alone.
  runs = [run(10, [0], [1, 2]), run(20, [1, 2], [4]), run(30, [1], [4]), run(40, [4], [5])]
  var depths = Depths.new(catalog_of(runs, discarded: [4, 5]), [1, 2], 2, shared_after: 1)
  depths.visits[1] = 1
  expect not depths.discard_if_shallow(1) and depths.discard_if_shallow(2)
}

test "the same files go, however soon recipes count as shared" {
  var rng = random.new(1), dead_ends = 0
  for _ in 0..2000 {
    (runs, max_depth) = (model.tangled_runs(edit rng), 1 + rng.below(4))
    facts = catalog_of(runs, discarded: some_files(edit rng, rng.below(15)))
    files = Set.of(some_files(edit rng, 40)).difference(facts.discarded).keys()
    var depths = Depths.new(facts, files, max_depth, shared_after: rng.below(3))
    var gone = List<FileId>()
    for file in files {
      if depths.discard_if_shallow(file) { gone.push(file) }
    }

    sized = files.map(file => (file, 1))
    expect gone == model.swept_files(runs, facts.discarded.keys(), sized, 99, max_depth)
    dead_ends += depths.dead_ends.size
  }

  expect dead_ends > 1000
}
