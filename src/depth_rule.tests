import random
import ./catalog { Run }
import ./model { catalog_of, run, some_files }

fn permits(runs: [Run], discarded: [FileId], leaving: [FileId], max_depth: Size) -> Bool {
  before = catalog_of(runs, discarded: discarded)
  is_kept(Survey.of(before), Survey.of(before.after_discarding(leaving)), max_depth)
}

test "a file that's already too deep may stay so, but may get no deeper" {
  chain = [run(10, [1], [2]), run(20, [2], [3]), run(30, [3], [4]), run(40, [1], [5])]
  expect permits(chain, [3, 4], [5], max_depth: 1)
  expect not permits(chain, [3, 4], [2], max_depth: 2)
  expect permits(chain, [3, 4], [2], max_depth: 3)
}

test "a file that's already lost is no obstacle, but no other may be lost" {
  runs = [run(10, [1], [2]), run(20, [2, 3], [4])]
  expect permits(runs, [3, 4], [2], max_depth: 1)
  expect not permits(runs, [], [1], max_depth: 10)
}

test "the rule is the model's" {
  var rng = random.new(1)
  for _ in 0..1000 {
    (runs, max_depth) = (model.tangled_runs(edit rng), 1 + rng.below(4))
    (discarded, leaving) = (some_files(edit rng, 10), some_files(edit rng, 3))
    expect permits(runs, discarded, leaving, max_depth)
      == model.keeps_depth_rule(runs, discarded, leaving, max_depth)
  }
}
