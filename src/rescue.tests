import random
import ./catalog { Run }
import ./model { SmallCatalog, SmallId, catalog_of, run, some_files }

fn rescued(runs: [Run], wanted: [FileId], sizes: [(FileId, Int)]) -> List<FileId> {
  choose(catalog_of(runs, wanted), Map.of_pairs(sizes)).keys().sorted()
}

test "raw reads are rescued in place of what they make, even if they're larger" {
  runs = [run(10, [1], [2]), run(20, [2], [3])]
  expect rescued(runs, [3], [(1, 900), (2, 50), (3, 1)]) == [1]
}

test "an input may go if the wanted file stays, or if nothing is wanted" {
  expect rescued([run(10, [1], [2])], [2], [(1, 9)]) == []
  expect rescued([run(10, [1], [2])], [], [(1, 9), (2, 5)]) == []
}

test "a result is rescued, and not its input, if its tool is gone" {
  expect rescued([run(10, [1], [2], has_tool: false)], [2], [(1, 9), (2, 5)]) == [2]
}

test "of two files that make each other, the smaller stays, or else the older" {
  pair = [run(10, [1], [2]), run(20, [2], [1])]
  expect rescued(pair, [1], [(1, 9), (2, 5)]) == [2]
  expect rescued(pair, [1, 2], [(1, 5), (2, 9)]) == [1]
  expect rescued(pair, [2], [(2, 5), (1, 5)]) == [1]
}

test "one input is rescued where it serves two wanted files" {
  runs = [run(10, [1], [3]), run(20, [2], [3]), run(30, [2], [4])]
  expect rescued(runs, [3, 4], [(1, 1), (2, 9), (3, 5), (4, 5)]) == [2]
}

fn check_choice(facts: Catalog, selected: [FileId]) {
  largest_first = Set.of(selected).difference(facts.discarded).keys()
  var sizes = Map<FileId, Int>()
  for at, file in reverse largest_first { sizes[file] = 1000 - at }

  kept = choose(facts, sizes)
  expect kept.keys() == model.rescued_files(facts, largest_first)

  gone = facts.discarded.keys() + largest_first.filter(file => not kept.has(file))
  expect not model.lost_files(facts.runs, gone).any(file => facts.wanted.has(file))
  for file, needed_for in kept {
    lost = model.lost_files(facts.runs, gone + [file])
    expect lost.has(file) and lost.has(needed_for) and facts.wanted.has(needed_for)
  }
}

test "the choice is the model's, and each rescue is needed" (
  small: SmallCatalog,
  selected: List<SmallId>,
) {
  check_choice(model.made_safe(model.build(small)), model.widened(selected))
}

test "the same holds in larger, tangled catalogs" {
  var rng = random.new(1)
  for _ in 0..1000 {
    runs = model.tangled_runs(edit rng)
    wanted = some_files(edit rng, 5)
    facts = model.made_safe(catalog_of(runs, wanted, some_files(edit rng, 5)))
    check_choice(facts, some_files(edit rng, 40))
  }
}

test "a cohort's reads are judged in time, though many discarded results rest on them" {
  (samples, results) = (10_000, 100_000)
  reads = List.filled_by(samples, at => at)
  calls = reads.map(file => samples + file)
  joint = 2 * samples
  made = List.filled_by(results, at => joint + 1 + at)
  runs = reads.map(file => run(file, [file], [calls[file]]))
    + [run(joint, calls, [joint])]
    + made.map(file => run(file, [joint], [file]))
  facts = catalog_of(runs, wanted: made, discarded: calls + [joint] + made)
  expect choose(facts, Map.of(reads, file => (file, 9))).size == samples
}

test "a cohort's reads are judged in time, though each discarded result has a twin" {
  (count, joint_runs) = (10_000, each(2, 5))
  reads = List.filled_by(count, at => at)
  var runs = List<Run>()
  for joint in 0..joint_runs {
    vcfs = reads.map(at => (2 * joint + 1) * count + at)
    runs.push(run(runs.size, reads, vcfs))
    for vcf in vcfs {
      runs.push(run(runs.size, [vcf], [vcf + count]))
      runs.push(run(runs.size, [vcf + count], [vcf]))
    }
  }

  results = List.filled_by(2 * joint_runs * count, at => count + at)
  facts = catalog_of(runs, wanted: results, discarded: results)
  expect choose(facts, Map.of(reads, file => (file, 9))).size == count
}

// A sample has files 0 to 2, and its file 0 goes on to the joint run.
fn sample_of(kind: Str) -> Catalog {
  pipeline = [run(0, [2], [1]), run(1, [1], [0])]
  match kind {
    "all stored" => catalog_of(pipeline)
    "only reads" => catalog_of(pipeline, discarded: [0, 1])
    else => catalog_of([run(0, [1], [0]), run(1, [0], [1])])
  }
}

fn add_run(edit facts: Catalog, inputs: [FileId], outputs: [FileId]) {
  facts.runs.push(run(facts.runs.size, inputs, outputs))
}

// Adds a copy of the sample, whose files are numbered from `first`.
fn add_sample(edit facts: Catalog, sample: Catalog, first: FileId) {
  facts.discarded.extend(sample.discarded.map(file => first + file))
  for step in sample.runs {
    add_run(edit facts, [first + step.inputs[0]], [first + step.outputs[0]])
  }
}

// Visiting the results for each selected file would run out of steps.
test "many samples that share many results are judged in time, and each as it would be alone" {
  (samples, results) = (4000, 100_000)
  var sample = sample_of(each("all stored", "only reads", "twins"))
  (is_chain, is_wanted) = each((true, true), (false, true), (true, false))

  var facts = catalog_of([]), sizes = Map<FileId, Int>()
  selected = [0, 1, 2].filter(file => not sample.discarded.has(file))
  for first in 0..3 * samples by 3 {
    add_sample(edit facts, sample, first)
    for file in selected { sizes[first + file] = 9 - file }
  }

  joint = 3 * samples
  facts.runs.push(run(facts.runs.size, List.filled_by(samples, at => 3 * at), [joint]))
  facts.discarded.add(joint)
  for file in joint + 1..=joint + results {
    facts.runs.push(run(facts.runs.size, [if is_chain { file - 1 } else { joint }], [file]))
    facts.discarded.add(file)
  }

  if is_wanted {
    facts.wanted.add(joint + results)
    sample.wanted.add(0)
  }

  kept = model.rescued_files(sample, selected)
  expect choose(facts, sizes).keys().sorted() == sizes.keys().filter(file => kept.has(file % 3))
}

// The ways in which a cohort's results can come to have several recipes.
type Results = twins | triplets | called_twice | gathered_into_twins | chain_of_twins

fn convert_each_way(edit facts: Catalog, forms: [FileId]) {
  for from in forms {
    for to in forms.filter(form => form != from) { add_run(edit facts, [from], [to]) }
  }
}

// Has a joint run on the `inputs` lead to the `results`, which are all discarded.
fn add_results(edit facts: Catalog, shape: Results, inputs: [FileId], results: [FileId]) {
  facts.discarded.extend(results)
  facts.wanted.extend(if shape is :gathered_into_twins { results[..2] } else { results })
  match shape {
    :twins | :triplets => {
      forms = if shape is :twins { 2 } else { 3 }
      add_run(edit facts, inputs, results.chunks(forms).map(same => same[0]))
      for same in results.chunks(forms) { convert_each_way(edit facts, same) }
    }
    :called_twice => for _ in 0..2 { add_run(edit facts, inputs, results) }
    :gathered_into_twins => {
      add_run(edit facts, inputs, results[2..])
      add_run(edit facts, results[2..], results[..1])
      convert_each_way(edit facts, results[..2])
    }
    :chain_of_twins => {
      add_run(edit facts, inputs, results[..1])
      for at in 1..results.size { convert_each_way(edit facts, results[at - 1..at + 1]) }
    }
  }
}

// The sizes are drawn, so that trying the largest first mixes up the cohorts.
test "cohorts are judged in time, however they overlap and whatever recipes their results have" {
  (samples, results) = (4000, 90_000)
  (shape, layout) = (each(Results.all), each("one", "apart", "overlapping"))
  cohort_count = if layout == "one" { 1 } else { 3 }

  var rng = random.new(1), cohorts = List.filled(cohort_count, List<FileId>())
  var facts = catalog_of([]), sizes = Map<FileId, Int>(), kept = List<FileId>()
  for first in 0..3 * samples by 3 {
    var sample = sample_of(["all stored", "only reads", "twins"][rng.below(3)])
    add_sample(edit facts, sample, first)
    own_cohort = rng.below(cohort_count + 1)  // Some samples are in none.
    for cohort in 0..cohort_count {
      is_member = if layout == "overlapping" { rng.below(2) == 0 } else { cohort == own_cohort }
      if is_member {
        cohorts[cohort].push(first)
        sample.wanted.add(0)
      }
    }

    (selected, size) = ([0, 1, 2].filter(file => not sample.discarded.has(file)), rng.below(1000))
    for file in selected { sizes[first + file] = size + 9 - file }
    kept.extend(model.rescued_files(sample, selected).map(file => first + file))
  }

  share = results / cohort_count
  for cohort, inputs in cohorts {
    first = 3 * samples + cohort * share
    add_results(edit facts, shape, inputs, List.filled_by(share, at => first + at))
  }

  expect choose(facts, sizes).keys().sorted() == kept
}
