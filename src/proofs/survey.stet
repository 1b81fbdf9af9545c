// Why a survey is right.
part of survey

// Each step is usable, and has inputs that are stored or made in an earlier round. Each file is
// made where `made_at` says.
spec fn Found.is_justified(self, catalog: Catalog) -> Bool {
  @rounds.size == @order.size
    and (every round in @rounds { round > 0 })
    and (every index in @order { index < catalog.runs.size })
    and (every position, index in @order { @can_take(catalog, catalog.runs[index], position) })
    and every file, position in @made_at {
      catalog.discarded.has(file)
        and position < @order.size
        and catalog.runs[@order[position]].outputs.has(file)
    }
}

spec fn Found.can_take(self, catalog: Catalog, run: Run, position: Int) -> Bool {
  run.is_usable() and every input in run.inputs {
    not catalog.discarded.has(input)
      or (@made_at.get(input) is some(made)
        and made < position < @rounds.size
        and @rounds[made] < @rounds[position])
  }
}

spec fn Found.is_ready(self, catalog: Catalog, index: Int) -> Bool {
  run = catalog.runs.get(index) else return false
  run.is_usable() and every input in run.inputs { @reaches(catalog, input) }
}

// The file is there once that many rounds are over.
spec fn Found.is_within(self, catalog: Catalog, file: FileId, depth: Int) -> Bool {
  if not catalog.discarded.has(file) { return depth >= 0 }
  @made_at.get(file) is some(made) and made < @rounds.size and @rounds[made] <= depth
}

spec fn Found.ends_by(self, last: Int) -> Bool {
  last >= 0 and every round in @rounds { round <= last }
}

spec fn Found.adds_round_to(self, earlier: Found, catalog: Catalog, round: Int) -> Bool {
  @ends_by(round) and every file: FileId, depth: Int {
    if depth < round {
      @is_within(catalog, file, depth) == earlier.is_within(catalog, file, depth)
    }
  }
}

// No run that could have been taken by this round would have added a file.
spec fn Found.has_taken_all(self, catalog: Catalog, round: Int) -> Bool {
  every run in catalog.runs, output in run.outputs {
    if round > 0
        and run.is_usable()
        and (every input in run.inputs { @is_within(catalog, input, round - 1) }) {
      @is_within(catalog, output, round)
    }
  }
}

spec fn Found.bears_out(self, catalog: Catalog, checked: [Size]) -> Bool {
  checked.size == catalog.runs.size
    and every index, count in checked { @reaches_first(catalog, index, count) }
}

spec fn Found.reaches_first(self, catalog: Catalog, index: Int, count: Int) -> Bool {
  run = catalog.runs.get(index) else return true
  count <= run.inputs.size and every at in 0..count { @reaches(catalog, run.inputs[at]) }
}

// Taking this run now would add nothing, or isn't possible.
spec fn Found.is_done_with(self, catalog: Catalog, index: Int) -> Bool {
  run = catalog.runs.get(index) else return true
  not run.is_usable()
    or (any input in run.inputs { not @reaches(catalog, input) })
    or every output in run.outputs { @reaches(catalog, output) }
}

spec fn Agenda.is_due(self, index: Int) -> Bool {
  any each in @due.items() { each == index }
}

spec fn Agenda.waits_for(self, index: Int, file: FileId) -> Bool {
  @waiting.get(file) is some(indexes) and any each in indexes { each == index }
}

spec fn Agenda.has_indexes_below(self, count: Int) -> Bool {
  (every index: Size {
    if @is_due(index) { index < count }
  })
    and every index: Size, file: FileId {
      if @waits_for(index, file) { index < count }
    }
}

// The search never forgets a run that could still add a file.
spec fn accounts_for_all(catalog: Catalog, found: Found, agenda: Agenda, ready: [Size]) -> Bool {
  every index in 0..catalog.runs.size {
    is_accounted_for(catalog, found, agenda, index) or any each in ready { each == index }
  }
}

spec fn is_accounted_for(catalog: Catalog, found: Found, agenda: Agenda, index: Int) -> Bool {
  run = catalog.runs.get(index) else return true
  not run.is_usable()
    or agenda.is_due(index)
    or (any input in run.inputs {
      not found.reaches(catalog, input) and agenda.waits_for(index, input)
    })
    or every output in run.outputs { found.reaches(catalog, output) }
}

// `positions` has the step that makes each discarded input of the step at `position`.
spec fn Survey.has_makers(self, positions: [Size], position: Size) -> Bool {
  position < @found.order.size and every input in @catalog.runs[@found.order[position]].inputs {
    if @found.made_at.get(input) is some(maker) { positions.has(maker) }
  }
}

// Some of the steps can be run alone, if they're in order and none lacks a step that it needs.
proof fn closed_steps_can_run(survey: Survey, positions: [Size], steps: [Run]) {
  require every position in positions { survey.has_makers(positions, position) }
  require every i in 0..positions.size, j in i..positions.size { positions[i] <= positions[j] }
  require steps.size == positions.size
  require every turn, run in steps {
    run == survey.catalog.runs[survey.found.order[positions[turn]]]
  }

  claim survey.catalog.can_run(steps)
}

// All of the steps together rebuild every file that was reached.
proof fn reached_is_recoverable(survey: Survey, file: FileId) {
  claim if survey.found.reaches(survey.catalog, file) { survey.catalog.is_recoverable(file) }

  steps = survey.found.order.map(index => survey.catalog.runs[index])
  prove every turn, run in steps {
    every input in run.inputs { survey.catalog.is_at_hand(steps[..turn], input) }
  } by {
    prove survey.found.can_take(survey.catalog, run, turn)
    if survey.found.made_at.get(input) is some(maker) {
      prove maker < turn and steps[..turn][maker].outputs.has(input)
    }
  }

  if survey.found.made_at.get(file) is some(maker) { prove steps[maker].outputs.has(file) }
  if survey.found.reaches(survey.catalog, file) {
    catalog.rebuilt_is_recoverable(survey.catalog, Steps { runs: steps }, file)
  }
}

// No other steps make a file that wasn't reached.
proof fn recoverable_is_reached(survey: Survey, file: FileId) {
  claim if survey.catalog.is_recoverable(file) { survey.found.reaches(survey.catalog, file) }

  prove every steps: Steps {
    if survey.catalog.is_rebuilt_by(steps.runs, file) { survey.found.reaches(survey.catalog, file) }
  } by {
    outputs_are_reached(survey, steps.runs, steps.runs.size)
  }
}

proof fn outputs_are_reached(survey: Survey, steps: [Run], done: Int) {
  require survey.catalog.can_run(steps), 0 <= done <= steps.size
  claim every run in steps[..done] {
    every output in run.outputs { survey.found.reaches(survey.catalog, output) }
  }

  if done > 0 { outputs_are_reached(survey, steps, done - 1) }
}

// The search reaches each file in the round that's its depth.
proof fn rounds_are_depths(survey: Survey, file: FileId, depth: Int) {
  decreases depth
  claim survey.catalog.is_within(file, depth) == survey.found.is_within(survey.catalog, file, depth)

  if depth > 0 {
    prove every input: FileId {
      survey.catalog.is_within(input, depth - 1)
        == survey.found.is_within(survey.catalog, input, depth - 1)
    } by {
      rounds_are_depths(survey, input, depth - 1)
    }
  }
}

// Some of the steps make a file in as few rounds as all of them do, if none lacks one that it
// needs.
proof fn closed_steps_are_no_deeper(
  survey: Survey,
  positions: [Size],
  alone: Catalog,
  file: FileId,
  depth: Int,
) {
  require every position in positions {
    survey.has_makers(positions, position)
      and alone.runs.has(survey.catalog.runs[survey.found.order[position]])
  }

  require identical(alone.discarded, survey.catalog.discarded)
  require survey.found.is_within(survey.catalog, file, depth)
  require if survey.found.made_at.get(file) is some(made) { positions.has(made) }
  decreases depth
  claim alone.is_within(file, depth)

  if survey.found.made_at.get(file) is some(made) {
    run = survey.catalog.runs[survey.found.order[made]]
    prove every input in run.inputs { alone.is_within(input, depth - 1) } by {
      closed_steps_are_no_deeper(survey, positions, alone, input, depth - 1)
    }
  }
}
