// A catalog in which a discard can be tried, at the cost of visiting just what's made from the
// file.
import ./catalog { Catalog, FileId, Steps }
import ./graph { Graph }

part proofs/trial

pub type Trial { graph: Graph, supply: Supply }
  claim @supply.is_settled(@graph)

// Where each node would come from, and how many of each recipe's inputs are lost.
data Supply { sources: List<Source>, lost_inputs: List<Int>, ages: ProofOnly<Ages> }

type Source = stored | recipe(Size) | lost

// Only the `selected` files can be discarded.
pub fn Trial.new(catalog: Catalog, selected: [FileId]) -> Trial {
  claim identical(result.catalog(), catalog)
  claim every file in selected { result.has(file) }
  claim every file: FileId { result.is_stored(file) == not catalog.discarded.has(file) }

  graph = Graph.of(catalog, selected)
  sources = graph.files.keys().map(file => {
    if catalog.discarded.has(file) { Source.lost } else { Source.stored }
  })

  var supply = Supply {
    lost_inputs: graph.inputs.map(inputs => count_lost(inputs, sources)),
    ages: proof_only(Ages { of: sources.map(_ => 0), now: 1 }),
    sources,
  }

  supply.rebuild(graph, List.filled_by(graph.files.size, node => Size(node)))
  Trial { graph, supply }
}

// Returns whether the file was discarded.
pub fn Trial.discard_if_rebuildable(edit self, file: FileId) -> Bool {
  proved require @has(file) and @is_stored(file)
  claim never panics
  claim @follows(old self, file, is_gone: result)

  node = @node_of(file)
  if @graph.made_by[node].is_empty() { return false }

  spec before = @supply
  _ = @supply.discard(@graph, node)
  if not @supply.is_lost(node) {
    proof loses_nothing(@graph, before, @supply)
    return true
  }

  @supply.regain(@graph, node, :stored)
  proof loses_nothing(@graph, before, @supply)
  false
}

// If the file has to stay, returns a wanted file that would be lost without it.
pub fn Trial.discard_unless_needed(edit self, file: FileId) -> FileId? {
  proved require @has(file) and @is_stored(file)
  claim never panics
  claim @follows(old self, file, is_gone: result is none)
  claim if result is some(wanted) { @must_keep(file, wanted) }

  node = @node_of(file)
  spec before = @supply
  in_doubt = @supply.discard(@graph, node)
  if not @supply.is_lost(node) {
    proof loses_nothing(@graph, before, @supply)
    return none
  }

  wanted = try @supply.first_wanted_loss(@graph, in_doubt)
  spec without = Trial { graph: @graph, supply: @supply }
  @supply.regain(@graph, node, :stored)
  proof loses_nothing(@graph, before, @supply)
  proof is_needed(self, without, file, file)
  proof is_needed(self, without, @graph.files.keys()[wanted], file)
  @graph.files.key_at(wanted)
}

// Tries each of the files alone. Returns those that have to stay, each with a wanted file that
// would be lost without it.
pub fn Trial.find_indispensable(self, files: Set<FileId>) -> Map<FileId, FileId> {
  proved require every file in files { @has(file) and @is_stored(file) }
  claim never panics
  claim every file, wanted in result { @must_keep(file, wanted) }

  // Each file is discarded before the last one is put back, so the results that they share stay
  // lost, and aren't visited again. That's why files with the same results are tried together.
  fingerprints = @graph.fingerprints()
  in_order = files.keys().sorted_by(file => fingerprints[@node_of(file)])

  var without = copy @supply, last: Size? = none, losses = Set<Size>()
  var indispensable = Map<FileId, FileId>()
  for at, file in in_order {
    invariant without.is_settled(@graph) and without.lacks_just(@supply, last)
    invariant if last is some(node) {
      node < @graph.files.size and in_order[..at].has(@graph.files.keys()[node])
    }

    invariant every node in losses { node < @graph.files.size and @graph.is_wanted[node] }
    invariant every each, wanted in indispensable { @must_keep(each, wanted) }

    prove not in_order[..at].has(file)
    node = @node_of(file)
    in_doubt = without.discard(@graph, node)
    if last is some(previous) { without.put_back(@graph, previous) }
    last = node

    without.note_wanted_losses(@graph, in_doubt, edit losses)
    if without.is_lost(node) and without.latest_loss(edit losses) is some(wanted) {
      spec tried = Trial { graph: @graph, supply: without }
      proof is_needed(self, tried, file, file)
      proof is_needed(self, tried, @graph.files.keys()[wanted], file)
      indispensable[file] = @graph.files.key_at(wanted)
    }
  }

  indispensable
}

fn Trial.node_of(self, file: FileId) -> Size {
  proved require @has(file)
  claim never panics

  @graph.files.position(file) else panic("only a selected file is tried")
}

fn Supply.is_lost(self, node: Size) -> Bool { @sources[node] is :lost }

fn Supply.first_wanted_loss(self, graph: Graph, nodes: [Size]) -> Size? {
  proved require @sources.size == graph.files.size and every node in nodes { node < @sources.size }
  claim never panics

  nodes.first_where(node => graph.is_wanted[node] and @is_lost(node))
}

// Adds the nodes that are wanted and lost to `losses`, with the first of them last.
fn Supply.note_wanted_losses(self, graph: Graph, nodes: [Size], edit losses: Set<Size>) {
  proved require @sources.size == graph.files.size and every node in nodes { node < @sources.size }
  claim never panics
  claim every node in losses {
    (old losses).has(node) or (nodes.has(node) and graph.is_wanted[node])
  }

  for node in reverse nodes {
    if graph.is_wanted[node] and @is_lost(node) { losses.add(node) }
  }
}

// Returns the last of the `losses` that's still lost, and drops those after it.
fn Supply.latest_loss(self, edit losses: Set<Size>) -> Size? {
  proved require every node in losses { node < @sources.size }
  claim never panics
  claim every node in losses { (old losses).has(node) }
  claim if result is some(node) { losses.has(node) and @sources[node] is :lost }

  while not losses.is_empty() {
    decreases losses.size

    node = losses.key_at(losses.size - 1)
    if @is_lost(node) { return node }
    losses.swap_remove(node)
  }

  none
}

fn Supply.first_ready(self, recipes: [Size]) -> Size? {
  proved require every recipe in recipes { recipe < @lost_inputs.size }
  claim never panics

  recipes.first_where(recipe => @lost_inputs[recipe] == 0)
}

fn count_lost(nodes: [Size], sources: [Source]) -> Int {
  proved require every node in nodes { node < sources.size }
  claim never panics

  nodes.count(node => sources[node] is :lost)
}

// Discards a stored file. Returns the nodes that relied on it, among which are all that it lost.
fn Supply.discard(edit self, graph: Graph, node: Size) -> List<Size> {
  proved require @is_settled(graph) and node < @sources.size and @sources[node] is :stored
  claim @is_settled(graph)
  claim every each in result { each < @sources.size }
  claim every each in 0..@sources.size {
    (@sources[each] is :stored) == ((old @sources)[each] is :stored and each != node)
      and if @sources[each] is :lost { (old @sources)[each] is :lost or result.has(each) }
  }

  // All that was made from it is first marked as lost, and only then rebuilt in other ways. So a
  // file can't be rebuilt from something that was itself going to be made from that file.
  var in_doubt: List<Size> = [node], broken = Deque<Size>()
  @lose(graph, node, edit broken)
  while broken.pop_front() is some(recipe) {
    decreases (@sources.size - @lost_count(), broken.size)
    invariant every each in broken.items() { each < @lost_inputs.size }
    invariant every each in in_doubt { each < @sources.size }

    // A node that comes from a broken recipe is only waiting for that recipe's turn.
    invariant every source in @sources {
      if source is :recipe(each) { @lost_inputs[each] == 0 or broken.items().has(each) }
    }

    @lose_outputs(graph, recipe, edit broken, edit in_doubt)
  }

  @rebuild(graph, in_doubt)
  in_doubt
}

// Undoes a discard.
fn Supply.put_back(edit self, graph: Graph, node: Size) {
  proved require @is_settled(graph) and node < @sources.size
  claim @is_settled(graph)
  claim every each in 0..@sources.size {
    (@sources[each] is :stored) == ((old @sources)[each] is :stored or each == node)
  }

  if @is_lost(node) { @regain(graph, node, :stored) } else { @sources[node] = :stored }
}

// Marks as lost the nodes that came from this recipe, and adds them to `in_doubt`.
fn Supply.lose_outputs(
  edit self,
  graph: Graph,
  recipe: Size,
  edit broken: Deque<Size>,
  edit in_doubt: List<Size>,
) {
  proved require @is_tidy(graph) and recipe < @lost_inputs.size
  claim @lost_count() > (old self).lost_count()
    or (@lost_count() == (old self).lost_count() and broken.size == (old broken).size)
  claim @is_tidy(graph) and @has_broken(old self, (old broken).items(), broken.items())
  claim every node in 0..@sources.size {
    @sources[node]
      == if (old @sources)[node] == :recipe(recipe) { :lost } else { (old @sources)[node] }
  }

  claim every node: Size {
    in_doubt.has(node)
      == ((old in_doubt).has(node) or (old @sources).get(node) == some(:recipe(recipe)))
  }

  for at, output in graph.outputs[recipe] {
    invariant every node in 0..@sources.size {
      @sources[node]
        == if (old @sources)[node] == :recipe(recipe) and graph.outputs[recipe][..at].has(node) {
          :lost
        } else {
          (old @sources)[node]
        }
    }

    invariant every node: Size {
      in_doubt.has(node)
        == ((old in_doubt).has(node)
          or ((old @sources).get(node) == some(:recipe(recipe))
            and graph.outputs[recipe][..at].has(node)))
    }

    if @sources[output] == :recipe(recipe) {
      @lose(graph, output, edit broken)
      in_doubt.push(output)
    }
  }
}

// Regains each of these nodes that's lost, if one of its recipes has all of its inputs.
fn Supply.rebuild(edit self, graph: Graph, nodes: [Size]) {
  proved require @is_backed(graph) and every node in nodes { node < @sources.size }
  proved require every node in 0..@sources.size { nodes.has(node) or not @is_due(graph, node) }
  claim @is_settled(graph) and @has_only_rebuilt(old self)

  for at, node in nodes {
    invariant @is_backed(graph) and @has_only_rebuilt(old self)
    invariant every each in 0..@sources.size { nodes[at..].has(each) or not @is_due(graph, each) }

    if not @is_lost(node) { continue }
    recipe = @first_ready(graph.made_by[node]) else continue
    @regain(graph, node, :recipe(recipe))
  }
}

// Gives a lost node a source, and rebuilds all that was only waiting for it.
fn Supply.regain(edit self, graph: Graph, node: Size, source: Source) {
  proved require @is_backed(graph) and @can_gain(graph, node, source)
  claim @is_backed(graph) and @sources[node] == source
  claim every each in 0..@sources.size {
    each == node or is_same_or_rebuilt((old @sources)[each], @sources[each])
  }

  claim every each in 0..@sources.size {
    if @is_due(graph, each) { (old self).is_due(graph, each) }
  }

  var ready = List<Size>()
  @gain(graph, node, source, edit ready)
  while ready.pop() is some(recipe) {
    decreases (@lost_count(), ready.size)
    invariant @is_backed(graph) and @sources[node] == source
    invariant every each in 0..@sources.size {
      each == node or is_same_or_rebuilt((old @sources)[each], @sources[each])
    }

    invariant every each in ready { each < @lost_inputs.size and @lost_inputs[each] == 0 }
    invariant every each in 0..@lost_inputs.size {
      @lost_inputs[each] != 0
        or (old @lost_inputs)[each] == 0
        or ready.has(each)
        or every output in graph.outputs[each] { @sources[output] is not :lost }
    }

    @gain_outputs(graph, recipe, edit ready)
  }
}

// Has a recipe that lacks no input make whichever of its outputs are lost.
fn Supply.gain_outputs(edit self, graph: Graph, recipe: Size, edit ready: List<Size>) {
  proved require @is_backed(graph) and recipe < @lost_inputs.size and @lost_inputs[recipe] == 0
  claim @lost_count() < (old self).lost_count()
    or (@lost_count() == (old self).lost_count() and ready.size == (old ready).size)
  claim @is_backed(graph)
    and @has_only_rebuilt(old self)
    and @has_readied(old self, old ready, ready)
  claim every output in graph.outputs[recipe] { @sources[output] is not :lost }

  for output in graph.outputs[recipe] {
    if @is_lost(output) { @gain(graph, output, :recipe(recipe), edit ready) }
  }
}

// Marks one node as lost, and adds to `broken` the recipes that lacked no input until now.
fn Supply.lose(edit self, graph: Graph, node: Size, edit broken: Deque<Size>) {
  proved require @is_tidy(graph) and node < @sources.size and @sources[node] is not :lost
  claim @sources == (old @sources).with_item_at(node, :lost)
  claim @is_tidy(graph) and @has_broken(old self, (old broken).items(), broken.items())

  count_up(edit @lost_inputs, graph.used_by[node], edit broken)

  // Each count rose by as many times as its recipe lists the node, so it's exact again.
  proof counts_follow(graph, @sources, node, :lost)
  @sources[node] = :lost
}

// Gives one lost node a source, and adds to `ready` the recipes that only lacked that input.
fn Supply.gain(edit self, graph: Graph, node: Size, source: Source, edit ready: List<Size>) {
  proved require @is_backed(graph) and @can_gain(graph, node, source)
  claim @sources == (old @sources).with_item_at(node, source)
  claim @is_backed(graph) and @has_readied(old self, old ready, ready)

  proof counts_follow(graph, @sources, node, source)
  count_down(edit @lost_inputs, graph.used_by[node], edit ready)
  @sources[node] = source
  @ages = proof_only(Ages { of: @ages.of.with_item_at(node, @ages.now), now: @ages.now + 1 })
}

fn count_up(edit counts: List<Int>, recipes: [Size], edit broken: Deque<Size>) {
  proved require every recipe in recipes { recipe < counts.size }
  proved require every count in counts { 0 <= count <= Size.max_items() }
  claim never panics
  claim counts.size == (old counts).size
  claim every recipe in 0..counts.size {
    counts[recipe] == (old counts)[recipe] + recipes.count_of(recipe)
  }

  claim every recipe: Size {
    broken.items().has(recipe)
      == ((old broken).items().has(recipe)
        or (recipe < counts.size and (old counts)[recipe] <= 0 < counts[recipe]))
  }

  for at, recipe in recipes {
    invariant every each in 0..counts.size {
      counts[each] == (old counts)[each] + recipes[..at].count_of(each)
    }

    counts[recipe] += 1
    if counts[recipe] == 1 { broken.push_back(recipe) }
  }
}

fn count_down(edit counts: List<Int>, recipes: [Size], edit ready: List<Size>) {
  proved require every recipe in recipes { recipe < counts.size }
  proved require every count in counts { 0 <= count <= Size.max_items() }
  claim never panics
  claim counts.size == (old counts).size
  claim every recipe in 0..counts.size {
    counts[recipe] == (old counts)[recipe] - recipes.count_of(recipe)
  }

  claim every recipe: Size {
    ready.has(recipe)
      == ((old ready).has(recipe)
        or (recipe < counts.size and counts[recipe] <= 0 < (old counts)[recipe]))
  }

  for at, recipe in recipes {
    invariant every each in 0..counts.size {
      counts[each] == (old counts)[each] - recipes[..at].count_of(each)
    }

    counts[recipe] -= 1
    if counts[recipe] == 0 { ready.push(recipe) }
  }
}

// ## What a trial stands for

pub spec fn Trial.catalog(self) -> Catalog { @graph.catalog }

pub spec fn Trial.has(self, file: FileId) -> Bool { @graph.files.has(file) }

pub spec fn Trial.is_stored(self, file: FileId) -> Bool {
  every node, each in @graph.files.keys() { each != file or @supply.sources[node] is :stored }
}

spec fn Trial.is_lost(self, file: FileId) -> Bool {
  any node, each in @graph.files.keys() { each == file and @supply.sources[node] is :lost }
}

pub spec fn Trial.is_safe(self) -> Bool {
  every node, source in @supply.sources { not (@graph.is_wanted[node] and source is :lost) }
}

// At most `file` has gone since `before`, and no wanted file was lost by that.
pub spec fn Trial.follows(self, before: Trial, file: FileId, is_gone: Bool) -> Bool {
  identical(@graph, before.graph)
    and (every each: FileId {
      @is_stored(each) == (before.is_stored(each) and not (is_gone and each == file))
    })
    and if before.is_safe() { @is_safe() }
}

// The file would be lost if `source` were discarded, now or after any other discards.
pub spec fn Trial.needs(self, file: FileId, source: FileId) -> Bool {
  every later: Catalog {
    if later.runs == @catalog().runs and later.discarded.has(source) and @stores_all_of(later) {
      not later.is_recoverable(file)
    }
  }
}

// The file can't be rebuilt, and a wanted file would be lost without it.
pub spec fn Trial.must_keep(self, file: FileId, needed_for: FileId) -> Bool {
  @needs(file, file) and @catalog().wanted.has(needed_for) and @needs(needed_for, file)
}

spec fn Trial.stores_all_of(self, other: Catalog) -> Bool {
  every file: FileId { @is_stored(file) or other.discarded.has(file) }
}

// A trial is safe just when the catalog that it stands for is.
pub proof fn is_safe_exactly(trial: Trial, now: Catalog) {
  require now.runs == trial.catalog().runs and identical(now.wanted, trial.catalog().wanted)
  require every file: FileId { trial.is_stored(file) == not now.discarded.has(file) }
  claim trial.is_safe() == now.is_safe()

  prove every node, file in trial.graph.files.keys() {
    (trial.supply.sources[node] is :lost) == not now.is_recoverable(file)
  } by {
    if trial.supply.sources[node] is :lost {
      lost_is_unrecoverable(trial, now, file)
    } else {
      sourced_is_recoverable(trial, now, node)
    }
  }
}
