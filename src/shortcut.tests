import random
import ./catalog { Catalog }
import ./model { catalog_of, run, some_files }

test "a shared recipe isn't blamed for what it only does along with a file's own recipe" {
  // Run 20 makes file 4 from files 1 and 2, and run 30 makes it from file 1 alone.
  runs = [run(10, [0], [1, 2]), run(20, [1, 2], [4]), run(30, [1], [4]), run(40, [4], [5])]
  var depths = Depths.new(catalog_of(runs, discarded: [4, 5]), [1, 2], 2)
  depths.visits[1] = 1
  var shortcut = Shortcut.new(depths, shared_after: 1)
  expect not shortcut.discard_if_shallow(1) and shortcut.discard_if_shallow(2)
}

test "the same files go, however soon recipes count as shared" {
  var rng = random.new(1), dead_ends = 0
  for _ in 0..2000 {
    (runs, max_depth) = (model.tangled_runs(edit rng), 1 + rng.below(4))
    facts = catalog_of(runs, discarded: some_files(edit rng, rng.below(15)))
    files = Set.of(some_files(edit rng, 40)).difference(facts.discarded).keys()
    var shortcut = Shortcut.new(Depths.new(facts, files, max_depth), shared_after: rng.below(3))
    var gone = List<FileId>()
    for file in files {
      if shortcut.discard_if_shallow(file) { gone.push(file) }
    }

    sized = files.map(file => (file, 1))
    expect gone == model.swept_files(runs, facts.discarded.keys(), sized, 99, max_depth)
    dead_ends += shortcut.dead_ends.values().sum(known => known.size)
  }

  expect dead_ends > 1000
}

// ## Mixed cohorts

const first_result = 100_000

// Each BAM is made from its own reads. Each cohort has a joint run, whose results are discarded.
fn with_cohorts(bams: [FileId], cohorts: [List<FileId>], results_each: Size) -> Catalog {
  var facts = catalog_of(bams.map(bam => run(0, [bams.size + bam], [bam])))
  for at, cohort in cohorts {
    results = List.filled_by(results_each, result => first_result + at + cohorts.size * result)
    facts.runs.push(run(0, cohort, results))
    facts.discarded.extend(results)
  }

  facts
}

// The summary is discarded, and can be made from a result of any one of these cohorts.
fn add_summary(edit facts: Catalog, summary: FileId, cohorts: [Int]) {
  for at in cohorts { facts.runs.push(run(0, [first_result + at], [summary])) }
  facts.discarded.add(summary)
}

fn random_halves(edit rng: random.Rng, bams: [FileId], count: Size) -> List<List<FileId>> {
  List.filled_by(count, _ => bams.filter(_ => rng.below(2) == 0))
}

// Returns the BAMs that go. Fails if a joint run's results are visited for one BAM after another.
fn swept_in_few_visits(facts: Catalog, bams: [FileId]) -> List<FileId> {
  var shortcut = Shortcut.new(Depths.new(facts, bams, max_depth: 2)), gone = List<FileId>()
  for bam in bams {
    if shortcut.discard_if_shallow(bam) { gone.push(bam) }
    expect shortcut.depths.visits[bams.size..].all(visits => visits < 500)
  }

  gone
}

test "10,000 BAMs in 50 mixed joint runs don't each visit the results" {
  var rng = random.new(1)
  bams = List.filled_by(10_000, at => at)
  var facts = with_cohorts(bams, [bams] + random_halves(edit rng, bams, 49), results_each: 2000)
  add_summary(edit facts, -1, cohorts: [0])
  expect swept_in_few_visits(facts, bams) == []
}

test "the same holds whichever joint runs make a summary too deep, alone or together" {
  var rng = random.new(1)
  (bams, all_cohorts) = (List.filled_by(1000, at => at), List.filled_by(20, at => at))
  for _ in 0..30 {
    summaries =
      List.filled_by(1 + rng.below(8), _ => List.filled_by(1 + rng.below(4), _ => rng.below(20)))

    // Most of the BAMs have to stay, since they're in all of the cohorts of some summary.
    var cohorts = random_halves(edit rng, bams, 20)
    for bam in bams[..900] {
      for at in summaries[rng.below(summaries.size)] { cohorts[at].push_unique(bam) }
    }

    var facts = with_cohorts(bams, cohorts, results_each: 3)
    for at, sources in summaries { add_summary(edit facts, -1 - at, sources) }

    // A summary stays at depth 2 for as long as one of its cohorts has all of its BAMs.
    var expected = List<FileId>(), touched = Set<Int>()
    for bam in bams {
      after = touched.union(Set.of(all_cohorts.filter(at => cohorts[at].has(bam))))
      if summaries.any(sources => sources.all(at => after.has(at))) { continue }
      expected.push(bam)
      touched = after
    }

    expect swept_in_few_visits(facts, bams) == expected
  }
}
