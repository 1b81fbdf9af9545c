import random
import ./model { catalog_of, some_files }

test "with no shortcut, the files that go are the model's" {
  var rng = random.new(1)
  for _ in 0..1000 {
    (runs, max_depth) = (model.tangled_runs(edit rng), 1 + rng.below(4))
    facts = catalog_of(runs, discarded: some_files(edit rng, rng.below(15)))
    files = Set.of(some_files(edit rng, 40)).difference(facts.discarded).keys()
    var depths = Depths.new(facts, files, max_depth), gone = List<FileId>()
    for file in files {
      if depths.begin(file) is some(attempt) and depths.finish(attempt) { gone.push(file) }
    }

    sized = files.map(file => (file, 1))
    expect gone == model.swept_files(runs, facts.discarded.keys(), sized, 99, max_depth)
  }
}
