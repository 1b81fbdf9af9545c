import ./model { SmallCatalog, SmallId, catalog_of, run }

fn outcomes(verdict: Verdict) -> List<Outcome> { verdict.rulings.map(ruling => ruling.outcome) }

test "each kind of outcome, and only discarded files free space" {
  runs = [run(10, [1], [2]), run(20, [2], [3])]
  verdict = judge(catalog_of(runs, [3], [2]), Map.of_pairs([(1, 1000), (2, 200), (3, 30), (4, 4)]))
  expect outcomes(verdict) == [:rescued, :already_discarded, :rebuildable, :gone_for_good]
  expect verdict.rulings[0].needed_for == 3
  expect verdict.freed_bytes == 34
}

test "two files that are each safe to discard alone aren't safe together" {
  before = catalog_of([run(10, [1], [2]), run(20, [2], [1])], [1, 2])
  expect outcomes(judge(before, Map.of_pairs([(1, 9)]))) == [:rebuildable]
  expect outcomes(judge(before, Map.of_pairs([(2, 5)]))) == [:rebuildable]
  expect outcomes(judge(before, Map.of_pairs([(1, 9), (2, 5)]))) == [:rebuildable, :rescued]
}

test "both may go if one can be made from something else" {
  before = catalog_of([run(10, [1], [2]), run(20, [2], [1]), run(30, [3], [1])], [1, 2])
  expect outcomes(judge(before, Map.of_pairs([(1, 9), (2, 5)]))) == [:rebuildable, :rebuildable]
}

test "an unwanted pair that goes together isn't called rebuildable" {
  before = catalog_of([run(10, [1], [2]), run(20, [2], [1])])
  expect outcomes(judge(before, Map.of_pairs([(1, 9), (2, 5)]))) == [:gone_for_good, :gone_for_good]
}

test "a safe catalog always gets a verdict, whatever the selection's order" (
  small: SmallCatalog,
  selected: List<SmallId>,
) {
  before = model.made_safe(model.build(small))
  sizes = model.widened(selected).map(file => (file, file % 3))
  forward = judge(before, Map.of_pairs(sizes))
  backward = judge(before, Map.of_pairs(sizes.reversed()))
  expect forward.rulings.all(ruling => backward.rulings.has(ruling))
  expect forward.freed_bytes == backward.freed_bytes
}

test "rebuildable files are judged in time, though many results lead from some to another" {
  (samples, joint, summary) = (9999, -1, -2)
  bams = List.filled_by(samples, at => at)
  results = List.filled_by(100_000, at => 2 * samples + at)
  runs = bams.map(file => run(file, [samples + file], [file]))
    + [run(joint, bams, [joint]), run(summary, results, [summary])]
    + results.map(file => run(file, [joint], [file]))
  facts = catalog_of(runs, wanted: [summary], discarded: [joint] + results)
  judged = judge(facts, Map.of(bams + [summary], file => (file, 9)))
  expect judged.rulings.all(ruling => ruling.outcome is :rebuildable)
}
