import random
import ./model { SmallCatalog, catalog_of, run }

fn step_ids(runs: [Run], discarded: [FileId], file: FileId) -> List<Int>? {
  steps = try Survey.of(catalog_of(runs, discarded: discarded)).steps_for(file)
  steps.map(step => step.id)
}

test "steps are in the order to run them, whatever order they were recorded in" {
  runs = [run(30, [3], [4]), run(20, [2], [3]), run(10, [1], [2])]
  expect step_ids(runs, [2, 3, 4], 4) == some([10, 20, 30])
  expect step_ids(runs, [2, 4], 4) == some([30])
  expect step_ids(runs, [2, 4], 3) == some([])
  expect step_ids(runs, [1, 2, 3, 4], 4) is none
}

test "a step that several others need is listed once" {
  runs = [run(10, [1], [2, 3]), run(20, [2], [4]), run(30, [3], [5]), run(40, [4, 5], [6])]
  expect step_ids(runs, [2, 3, 4, 5, 6], 6) == some([10, 20, 30, 40])
}

test "a run needs its tool and every input, but any one recipe will do" {
  runs = [run(10, [1], [4], has_tool: false), run(20, [2, 3], [4])]
  expect step_ids(runs, [4], 4) == some([20])
  expect step_ids(runs, [3, 4], 4) is none
}

test "files that are made from each other need a way in from outside" {
  pair = [run(10, [1], [2]), run(20, [2], [1])]
  expect step_ids(pair, [1], 1) == some([20])
  expect step_ids(pair, [1, 2], 1) is none and step_ids(pair, [1, 2], 2) is none
  expect step_ids(pair + [run(30, [3], [2])], [1, 2], 1) == some([30, 20])
}

test "a survey agrees with the model, and its steps work" (small: SmallCatalog) {
  facts = model.build(small)
  survey = Survey.of(facts)
  lost = model.lost_files(facts.runs, facts.discarded.keys())
  expect survey.stranded() == facts.wanted.keys().filter(file => lost.has(file))
  for file in 0..model.file_count {
    match survey.steps_for(file) {
      some(steps) => expect model.rebuilds(steps, facts.discarded.keys(), file)
      none => expect lost.has(file)
    }
  }
}

test "a file is rebuilt by its shallowest recipe, and by the oldest of those" {
  runs = [run(10, [1], [2]), run(20, [2], [3]), run(30, [4], [3]), run(40, [1], [3])]
  expect step_ids(runs, [2, 3], 3) == some([30])
  expect step_ids(runs, [2, 3, 4], 3) == some([40])
}

test "each depth is the model's, and the steps take that many rounds" {
  var rng = random.new(1)
  for _ in 0..1000 {
    (runs, discarded) = (model.tangled_runs(edit rng), model.some_files(edit rng, 20))
    survey = Survey.of(catalog_of(runs, discarded: discarded))
    depths = model.depths(runs, discarded)
    for file in 0..20 {
      depth = depths.get(file) else 0
      expect (survey.depth_of(file) else model.infinite) == depth
      if survey.steps_for(file) is some(steps) { expect model.rounds(steps, discarded) == depth }
    }
  }
}

test "the steps for several files are shared, and leave out a file that's lost" {
  runs = [run(30, [2], [4]), run(20, [2], [3]), run(10, [1], [2]), run(40, [1], [5])]
  survey = Survey.of(catalog_of(runs, discarded: [2, 3, 4, 5, 6]))
  expect survey.step_ids_for([1, 3, 4, 6]) == [10, 30, 20]
}

test "a long chain that was recorded backward is rebuilt" {
  runs = List.filled_by(20_000, at => run(at, [at + 1], [at]))
  expect step_ids(runs, List.filled_by(20_000, at => at), 0)?.size == 20_000
}

test "runs that read all of such a chain don't start over at each link" {
  links = List.filled_by(10_000, at => at)
  chain = List.filled_by(9999, at => run(at, [9998 - at], [9999 - at]))
  gathers = List.filled_by(70, at => run(10_000 + at, links, [10_000]))
  expect step_ids(chain + gathers, links[1..] + [10_000], 10_000)?.size == 10_000
}

// Each catalog has under a million links, but work that's quadratic in them runs out of steps.
test "a survey is quick for long, wide and many runs together, in any order" {
  last = 60_000
  var rng = random.new(1), files = List.filled_by(last + 1, at => at)
  if each(false, true) { files.reverse() }

  // A chain, a run that makes it again from its end, runs that read all of it, and many runs that
  // read their result.
  var runs = List.filled_by(last, at => run(at, [files[at]], [files[at + 1]]))
  runs.push(run(runs.size, [files[last]], files[1..last]))
  for _ in 0..8 { runs.push(run(runs.size, files.sorted(), [-1])) }
  for file in files { runs.push(run(runs.size, [file, -1], [-2])) }
  match each("forward", "backward", "shuffled") {
    "backward" => runs.reverse()
    "shuffled" => rng.shuffle(edit runs)
    else => {}
  }

  expect step_ids(runs, files[1..] + [-1, -2], -2)?.size == last + 2
}
