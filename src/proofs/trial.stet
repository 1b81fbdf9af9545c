// Why a trial's lost nodes are just the files that can't be recovered.
part of trial

// When each node last got its source. A recipe's inputs are older than what comes from it, which
// rules out cycles.
spec data Ages { of: List<Int>, now: Int }

spec fn lost_among(nodes: [Size], sources: [Source]) -> Int {
  nodes.count(node => sources.get(node) is some(:lost))
}

spec fn Supply.lost_count(self) -> Int { @sources.count(source => source is :lost) }

// This holds even partway through a discard.
spec fn Supply.is_tidy(self, graph: Graph) -> Bool {
  @sources.size == graph.files.size
    and @ages.of.size == graph.files.size
    and @lost_inputs.size == graph.inputs.size
    and (every recipe, inputs in graph.inputs {
      @lost_inputs[recipe] == lost_among(inputs, @sources)
    })
    and (every count in @lost_inputs { 0 <= count <= Size.max_items() })
    and (every age in @ages.of { 0 <= age < @ages.now })
    and every node, source in @sources {
      if source is :recipe(recipe) {
        recipe < graph.inputs.size
          and graph.outputs[recipe].has(node)
          and every input in graph.inputs[recipe] {
            @ages.of.get(input) is some(age) and age < @ages.of[node]
          }
      }
    }
}

// Each node that isn't lost can really be had.
spec fn Supply.is_backed(self, graph: Graph) -> Bool {
  @is_tidy(graph) and every source in @sources {
    if source is :recipe(recipe) { @lost_inputs.get(recipe) == some(0) }
  }
}

// The node is marked as lost, though one of its recipes lacks no input.
spec fn Supply.is_due(self, graph: Graph, node: Int) -> Bool {
  @sources.get(node) is some(:lost) and any recipe, outputs in graph.outputs {
    outputs.has(node) and @lost_inputs.get(recipe) == some(0)
  }
}

spec fn Supply.is_settled(self, graph: Graph) -> Bool {
  @is_backed(graph) and every node in 0..@sources.size { not @is_due(graph, node) }
}

spec fn Supply.can_gain(self, graph: Graph, node: Size, source: Source) -> Bool {
  @sources.get(node) is some(:lost) and match source {
    :stored => true
    :recipe(recipe) => @lost_inputs.get(recipe) == some(0)
      and graph.outputs.get(recipe) is some(outputs)
      and outputs.has(node)
    :lost => false
  }
}

// ## How a supply changes

spec fn is_same_or_rebuilt(before: Source, after: Source) -> Bool {
  after == before or (before is :lost and after is :recipe(_))
}

spec fn Supply.has_only_rebuilt(self, before: Supply) -> Bool {
  @sources.size == before.sources.size
    and every node, source in @sources { is_same_or_rebuilt(before.sources[node], source) }
}

// It stores all that `before` did, apart from any `node`.
spec fn Supply.lacks_just(self, before: Supply, node: Size?) -> Bool {
  @sources.size == before.sources.size and every each, source in @sources {
    (source is :stored) == (before.sources[each] is :stored and node != some(each))
  }
}

// No count fell, and the queue gained just the recipes whose counts left zero.
spec fn Supply.has_broken(self, before: Supply, had: [Size], queue: [Size]) -> Bool {
  @lost_inputs.size == before.lost_inputs.size
    and (every recipe, count in @lost_inputs { count >= before.lost_inputs[recipe] })
    and every recipe: Size {
      queue.has(recipe)
        == (had.has(recipe)
          or (recipe < @lost_inputs.size
            and before.lost_inputs[recipe] <= 0 < @lost_inputs[recipe]))
    }
}

// No count rose, and the list gained just the recipes whose counts reached zero.
spec fn Supply.has_readied(self, before: Supply, had: [Size], list: [Size]) -> Bool {
  @lost_inputs.size == before.lost_inputs.size
    and (every recipe, count in @lost_inputs { count <= before.lost_inputs[recipe] })
    and every recipe: Size {
      list.has(recipe)
        == (had.has(recipe)
          or (recipe < @lost_inputs.size
            and @lost_inputs[recipe] <= 0 < before.lost_inputs[recipe]))
    }
}

// ## The counts

// What a new source for one node does to each recipe's count.
proof fn counts_follow(graph: Graph, sources: [Source], node: Size, source: Source) {
  require sources.size == graph.files.size, node < sources.size
  claim every recipe, inputs in graph.inputs {
    lost_among(inputs, sources.with_item_at(node, source))
      == lost_among(inputs, sources)
        + change(sources[node], source, graph.used_by[node].count_of(recipe))
  } by {
    count_follows(inputs, sources, node, source)
  }
}

spec fn change(before: Source, after: Source, uses_of_node: Int) -> Int {
  (if after is :lost { uses_of_node } else { 0 }) - if before is :lost { uses_of_node } else { 0 }
}

proof fn count_follows(inputs: [Size], sources: [Source], node: Size, source: Source) {
  require node < sources.size
  claim lost_among(inputs, sources.with_item_at(node, source))
    == lost_among(inputs, sources) + change(sources[node], source, inputs.count_of(node))

  if inputs.size > 0 {
    count_follows(inputs[..inputs.size - 1], sources, node, source)
  }
}

proof fn ready_means_none_lost(graph: Graph, supply: Supply) {
  require supply.is_tidy(graph)
  claim every recipe, inputs in graph.inputs {
    (supply.lost_inputs[recipe] == 0)
      == every input in inputs { supply.sources[input] is not :lost }
  }
}

// ## What's lost

// If all that was stored can still be had, so can all that was made from it.
proof fn loses_nothing(graph: Graph, before: Supply, after: Supply) {
  require before.is_backed(graph), after.is_settled(graph)
  require every node, source in before.sources {
    if source is :stored { after.sources[node] is not :lost }
  }

  claim every node, source in after.sources {
    if source is :lost { before.sources[node] is :lost }
  }

  none_older_is_lost(graph, before, after, before.ages.now)
}

proof fn none_older_is_lost(graph: Graph, before: Supply, after: Supply, age: Int) {
  require before.is_backed(graph), after.is_settled(graph)
  require every node, source in before.sources {
    if source is :stored { after.sources[node] is not :lost }
  }

  claim every node, source in before.sources {
    if source is not :lost and before.ages.of[node] < age { after.sources[node] is not :lost }
  }

  if age > 0 { none_older_is_lost(graph, before, after, age - 1) }
}

proof fn sourced_is_recoverable(trial: Trial, now: Catalog, node: Int) {
  require now.runs == trial.catalog().runs
  require every file: FileId { trial.is_stored(file) == not now.discarded.has(file) }
  require 0 <= node < trial.supply.sources.size, trial.supply.sources[node] is not :lost
  claim now.is_recoverable(trial.graph.files.keys()[node])
  decreases trial.supply.ages.of[node]

  file = trial.graph.files.keys()[node]
  if trial.supply.sources[node] is :recipe(recipe) {
    prove every input in now.runs[recipe].inputs { now.is_recoverable(input) } by {
      if trial.graph.files.keys().find(input) is some(other) {
        sourced_is_recoverable(trial, now, other)
      }
    }

    catalog.one_step_more(now, now.runs[recipe], file)
  }
}

proof fn lost_is_unrecoverable(trial: Trial, later: Catalog, file: FileId) {
  require later.runs == trial.catalog().runs, trial.stores_all_of(later), trial.is_lost(file)
  claim not later.is_recoverable(file)

  ready_means_none_lost(trial.graph, trial.supply)
  catalog.no_way_in(later, each => trial.is_lost(each), file)
}

// `without` is the trial with `source` discarded too.
proof fn is_needed(trial: Trial, without: Trial, file: FileId, source: FileId) {
  require identical(trial.graph, without.graph), without.is_lost(file)
  require every each: FileId {
    without.is_stored(each) == (trial.is_stored(each) and each != source)
  }

  claim trial.needs(file, source)

  prove every later: Catalog {
    if later.runs == trial.catalog().runs and without.stores_all_of(later) {
      not later.is_recoverable(file)
    }
  } by {
    lost_is_unrecoverable(without, later, file)
  }
}
