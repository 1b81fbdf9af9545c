// Puts the server and a plain model of the lab through one random history, and compares them.
import json
import random
import server/db
import server/scenarios { Reply, TestClient }
import ../catalog { Catalog, FileId, Run }
import ./lab { admin, column, is_refusal }
import ../ledger
import ../main { with_server }
import ../model

with main

// What a history may come across. The test expects each, so that it can't quietly stop trying one.
type Situation =
  | want_refused
  | want_outlasts_another
  | retirement_refused
  | unsound_refused
  | lost_by_unsound_run
  | sound_again
  | input_refused
  | input_is_output
  | lost_by_input
  | stale_by_input
  | run_retracted
  | retraction_refused
  | applied_late
  | applied_for_other_reasons
  | apply_stale
  | apply_repeated
  | apply_by_stranger
  | nothing_to_free
  | sweep_applied
  | sweep_too_deep
  | sweep_wanted

// Ann has account 2 and project 1, and Bo has account 3 and project 2.
type Person = ann | bo | staff

const all_files: List<FileId> = [1, 2, 3, 4, 5, 6]

fn owner_of(file: FileId) -> Person {
  if file <= 4 { :ann } else { :bo }
}

fn size_of(file: FileId) -> Int { [0, 40, 7, 300, 7, 2000, 40][file] }

data Recipe { id: Int, tool: Int, inputs: List<FileId>, outputs: List<FileId> }

data Terms { bytes: Int, owner: Person?, max_depth: Int, include_wanted: Bool }

// `reasons` has what the server last said that each rescued file was needed for.
data Proposal {
  id: Int,
  files: List<FileId>,
  outcomes: List<Text>,
  reasons: Map<FileId, FileId> = Map(),
  is_applied: Bool = false,
  sweep: Terms? = none,
}

// `wants` has each project with each file that it wants.
data Records {
  discarded: Set<FileId> = Set(),
  wants: Set<(Int, FileId)> = Set(),
  retired_tools: Set<Int> = Set(),
  unsound_runs: Set<Int> = Set(),
  recipes: List<Recipe> = [],
}

fn Records.runs(self) -> List<Run> {
  @recipes.map(each => {
    (has_tool, is_sound) = (not @retired_tools.has(each.tool), not @unsound_runs.has(each.id))
    model.run(each.id, each.inputs, each.outputs, has_tool, is_sound)
  })
}

fn Records.is_wanted(self, file: FileId) -> Bool { @wants.any(want => want.1 == file) }

// The files that would be lost if these were discarded too.
fn Records.lost(self, leaving: [FileId] = []) -> List<FileId> {
  model.lost_files(@runs(), @discarded.keys() + leaving)
}

fn Records.stranded(self) -> List<FileId> { @lost().filter(file => @is_wanted(file)).sorted() }

fn Records.outcomes(self, selected: [FileId]) -> List<Text> {
  facts = model.catalog_of(@runs(), all_files.filter(file => @is_wanted(file)), @discarded.keys())
  stored = selected.filter(file => not @discarded.has(file))
  rescued = model.rescued_files(facts, stored.sorted_by(file => (-size_of(file), -file)))
  lost = @lost(stored.filter(file => not rescued.has(file)))
  selected.map(file => {
    if @discarded.has(file) { return "already_discarded" }
    if rescued.has(file) { return "rescued" }
    if lost.has(file) { "gone_for_good" } else { "rebuildable" }
  })
}

fn Records.swept(self, terms: Terms) -> List<FileId> {
  candidates = all_files
    .filter(file => not @discarded.has(file) and (terms.include_wanted or not @is_wanted(file)))
    .filter(file => terms.owner is none or terms.owner == owner_of(file))
    .sorted_by(file => (-size_of(file), -file))
    .map(file => (file, size_of(file)))
  model.swept_files(@runs(), @discarded.keys(), candidates, terms.bytes, terms.max_depth)
}

// Why a sweep is stale, if it's for a reason that a cleanup by hand wouldn't be.
fn Records.breach(self, proposal: Proposal) -> Situation? {
  terms = try proposal.sweep
  if not model.keeps_depth_rule(@runs(), @discarded.keys(), proposal.files, terms.max_depth) {
    return :sweep_too_deep
  }

  if terms.include_wanted or not proposal.files.any(file => @is_wanted(file)) { return none }
  :sweep_wanted
}

fn Proposal.having(self, outcome: Str) -> List<FileId> {
  @files.filter(file => @files.find(file) is some(at) and @outcomes[at] == outcome)
}

fn Proposal.leaving(self) -> List<FileId> { @having("rebuildable") + @having("gone_for_good") }

fn spaced(files: [FileId]) -> Text { files.map(file => "{file}").join(" ") }

// The list has just these files, each with steps that work once the `gone` files are discarded.
fn Records.check_steps(self, reply: Reply, list: Str, files: [FileId], gone: [FileId]) {
  expect column(reply, list, "id") == spaced(files)
  runs = Map.of(@runs(), run => (run.id, copy run))
  for at, file in files {
    steps = List.filled_by(reply.int_at("{list}.{at}.steps.size"), step => {
      copy runs[reply.int_at("{list}.{at}.steps.{step}.id")]
    })

    expect model.rebuilds(steps, gone, file)
    expect model.rounds(steps, gone) == model.depths(@runs(), gone)[file]
  }
}

// Checks a report that has just been judged, against the records from before any apply. Returns
// what each rescued file is needed for.
fn Records.check_reasons(self, report: Reply, proposal: Proposal) -> Map<FileId, FileId> {
  var reasons = Map<FileId, FileId>()
  for at, file in proposal.files {
    if proposal.outcomes[at] != "rescued" { continue }
    reasons[file] = report.int_at("files.{at}.needed_for")
    expect @is_wanted(reasons[file]) and @lost(proposal.leaving() + [file]).has(reasons[file])
  }

  reasons
}

fn Records.is_stale(self, proposal: Proposal) -> Bool {
  not proposal.is_applied
    and (@outcomes(proposal.files) != proposal.outcomes or @breach(proposal) is not none)
}

fn Records.check_report(self, report: Reply, proposal: Proposal) {
  expect column(report, "files", "file.id") == spaced(proposal.files)
  expect lab.outcomes(report) == proposal.outcomes.join(" ")
  expect report.int_at("freed_bytes") == proposal.leaving().sum(file => size_of(file))
  match proposal.sweep {
    some(terms) =>
      expect report.int_at("sweep.short_by") == max(terms.bytes - report.int_at("freed_bytes"), 0)
    none => expect not report.contains("sweep")
  }

  is_stale = @is_stale(proposal)
  if proposal.is_applied or is_stale {
    expect report.text_at("state") == if is_stale { "stale" } else { "applied" }
    for at, file in proposal.files {
      if proposal.reasons.get(file) is some(reason) and @is_wanted(reason) {
        expect report.int_at("files.{at}.needed_for") == reason
      } else {
        expect not report.json_at("files.{at}").contains("needed_for")
      }
    }
  } else {
    expect report.text_at("state") == "proposed"
    _ = @check_reasons(report, proposal)
  }

  if is_stale {
    expect not report.contains("rebuilds")
    return
  }

  gone = @discarded.keys() + if proposal.is_applied { [] } else { proposal.leaving() }
  due = all_files.filter(file => gone.has(file) and @is_wanted(file))
  @check_steps(report, "rebuilds.items", due.sorted_by(file => not proposal.files.has(file)), gone)
}

// `clients` are in the order of Person.
type Lab {
  rng: random.Rng,
  clients: List<TestClient>,
  records: Records = Records {},
  proposals: List<Proposal> = [],
  met: Set<Situation> = Set(),
}

fn Lab.client(self, person: Person) -> TestClient { @clients[Int(person)] }

fn Lab.some_files(edit self, most: Size) -> List<FileId> {
  var files = copy all_files
  @rng.shuffle(edit files)
  files.truncate(1 + @rng.below(most))
  files
}

// Someone who may act for all of these files.
fn in_charge_of(files: [FileId]) -> Person {
  Person.all.first_where(person => files.all(file => owner_of(file) == person)) else :staff
}

// Takes the change if it's safe, and expects that the server decided the same.
fn Lab.attempt(edit self, changed: Records, reply: Reply, success: Int, refusal: Situation) {
  if changed.stranded().is_empty() {
    expect reply.status() == success
    @records = changed
  } else {
    expect is_refusal(reply, 409, "would_strand")
    expect reply.json_at("files") == "[{changed.stranded().map(file => "{file}").join(",")}]"
    @met.add(refusal)
  }
}

fn Lab.want(edit self) {
  (project, files) = (1 + @rng.below(2), @some_files(2))
  var changed = copy @records
  for file in files { changed.wants.add((project, file)) }
  @attempt(changed, lab.want(@clients[project - 1], project, files), 204, :want_refused)
}

fn Lab.stop_wanting(edit self, project: Int, file: FileId) {
  expect @clients[project - 1].delete("/projects/{project}/wants/{file}").status() == 204
  @records.wants.swap_remove((project, file))
  if @records.is_wanted(file) { @met.add(:want_outlasts_another) }
}

fn Lab.mark_tool(edit self) {
  (tool, is_available) = (1 + @rng.below(3), @rng.below(2) == 0)
  var changed = copy @records
  if is_available {
    changed.retired_tools.swap_remove(tool)
  } else {
    changed.retired_tools.add(tool)
  }

  @attempt(changed, lab.mark_tool(tool, is_available), 200, :retirement_refused)
}

fn Lab.restore(edit self) {
  file = @rng.choice(@records.discarded.keys()) else return
  expect @client(owner_of(file)).post("/files/{file}/restore", "").status() == 200
  @records.discarded.swap_remove(file)
}

fn Lab.add_run(edit self) {
  var files = copy all_files
  @rng.shuffle(edit files)
  (inputs, outputs) = (files[..1 + @rng.below(2)], files[5 - @rng.below(2)..])
  tool = 1 + @rng.below(3)
  id = lab.add_run(@client(in_charge_of(outputs)), tool, inputs, outputs)
  @records.recipes.push(Recipe { id, tool, inputs: inputs.sorted(), outputs: outputs.sorted() })
}

// Marks one run either way, or doubts all of a discarded file's recipes, since most have several.
fn Lab.mark_runs(edit self) {
  if @rng.choice(@records.discarded.keys()) is some(file) and @rng.below(3) == 0 {
    doubted = @records.recipes.filter(each => each.outputs.has(file))
    for recipe in doubted { @mark_run(recipe, is_sound: false) }
  } else if @rng.choice(@records.recipes) is some(recipe) {
    @mark_run(recipe, is_sound: @rng.below(3) > 0)
  }
}

fn Lab.mark_run(edit self, recipe: Recipe, is_sound: Bool) {
  var changed = copy @records
  if not is_sound {
    changed.unsound_runs.add(recipe.id)
  } else if changed.unsound_runs.swap_remove(recipe.id) {
    @met.add(:sound_again)
  }

  lost_before = @records.lost()
  reply = lab.mark_run(@client(in_charge_of(recipe.outputs)), recipe.id, is_sound)
  @attempt(changed, reply, 200, :unsound_refused)
  if @records.lost().size > lost_before.size { @met.add(:lost_by_unsound_run) }
  expect column(admin().get("/runs"), "items", "is_sound")
    == @records.runs().map(run => "{run.is_sound}").join(" ")
}

fn Lab.add_inputs(edit self) {
  if @records.recipes.is_empty() { return }
  (at, files) = (@rng.below(@records.recipes.size), @some_files(2))
  recipe = @records.recipes[at]
  reply = lab.add_inputs(@client(in_charge_of(recipe.outputs)), recipe.id, files)
  if files.any(file => recipe.outputs.has(file)) {
    expect is_refusal(reply, 422, "input_is_output")
    @met.add(:input_is_output)
    return @records.check_runs()
  }

  var changed = copy @records
  changed.recipes[at].inputs = Set.of(recipe.inputs + files).keys().sorted()
  before = copy @records
  @attempt(changed, reply, 200, :input_refused)
  if @records.lost().size > before.lost().size { @met.add(:lost_by_input) }
  for proposal in @proposals {
    if @records.is_stale(proposal) and not before.is_stale(proposal) {
      @records.check_report(admin().get("/cleanups/{proposal.id}"), proposal)
      @met.add(:stale_by_input)
    }
  }

  @records.check_runs()
}

fn Records.check_runs(self) {
  listed = admin().get("/runs")
  expect listed.int_at("items.size") == @recipes.size
  for at, recipe in @recipes {
    expect listed.int_at("items.{at}.id") == recipe.id
    expect listed.int_at("items.{at}.tool_id") == recipe.tool
    expect listed.json_at("items.{at}.inputs") == json.encode(recipe.inputs)
    expect listed.json_at("items.{at}.outputs") == json.encode(recipe.outputs)
    expect listed.json_at("items.{at}.is_sound") == "{not @unsound_runs.has(recipe.id)}"
  }
}

fn Lab.retract_run(edit self) {
  recipe = @rng.choice(@records.recipes) else return
  status = @client(in_charge_of(recipe.outputs)).delete("/runs/{recipe.id}").status()
  is_kept = recipe.outputs.any(file => @records.discarded.has(file))
  expect status == if is_kept { 409 } else { 204 }
  @met.add(if is_kept { :retraction_refused } else { :run_retracted })
  if not is_kept { @records.recipes.retain(each => each.id != recipe.id) }
}

fn Lab.propose(edit self) {
  (selected, person) = (@some_files(5), @rng.below(3))
  report = lab.propose(@clients[person], selected + selected[..1])
  files = selected.sorted()
  var proposal = Proposal { id: report.int_at("id"), files, outcomes: @records.outcomes(files) }
  @records.check_report(report, proposal)
  proposal.reasons = @records.check_reasons(report, proposal)
  @proposals.push(proposal)
}

fn Lab.apply(edit self, at: Int, person: Person) {
  var proposal = copy @proposals[at]
  reply = @client(person).post("/cleanups/{proposal.id}/apply", "")
  if person != :staff and proposal.leaving().any(file => owner_of(file) != person) {
    expect is_refusal(reply, 403, "not_owner")
    @met.add(:apply_by_stranger)
  } else if proposal.is_applied {
    expect is_refusal(reply, 409, "already_applied")
    @met.add(:apply_repeated)
  } else if @records.is_stale(proposal) {
    expect is_refusal(reply, 409, "stale")
    has_same_outcomes = @records.outcomes(proposal.files) == proposal.outcomes
    @met.add(
      if has_same_outcomes and @records.breach(proposal) is some(why) { why } else { :apply_stale }
    )
  } else {
    if proposal.reasons.any((_, reason) => not @records.is_wanted(reason)) {
      @met.add(:applied_for_other_reasons)
    }

    if at < @proposals.size - 1 and not proposal.leaving().is_empty() { @met.add(:applied_late) }
    proposal.reasons = @records.check_reasons(reply, proposal)
    if proposal.sweep is not none {
      expect @records.lost(proposal.leaving()) == @records.lost()
      @met.add(:sweep_applied)
    }

    proposal.is_applied = true
    @records.discarded.extend(proposal.leaving())
    @records.check_report(reply, proposal)
    @proposals[at] = proposal
  }
}

// Proposes and applies. In between, the projects may give up a file that another was rescued for,
// runs may be marked, and another cleanup may be proposed.
fn Lab.clean_up(edit self) {
  @propose()
  last = @proposals.size - 1
  if @rng.choice(@proposals[last].reasons.values()) is some(reason) and @rng.below(2) == 0 {
    for project in 1..=2 {
      if @records.wants.has((project, reason)) { @stop_wanting(project, reason) }
    }
  }

  if @rng.below(6) == 0 { @mark_runs() }
  if @rng.below(6) == 0 { @propose() }
  @apply(last, in_charge_of(@proposals[last].leaving()))
}

// Proposes a sweep and applies it. In between, there may be another cleanup or a want.
fn Lab.sweep(edit self) {
  terms = Terms {
    bytes: [1, 50, 301, 9000][@rng.below(4)],
    owner: if @rng.below(3) == 0 { Person.all[@rng.below(2)] } else { none },
    max_depth: 1 + @rng.below(5) / 2,
    include_wanted: @rng.below(2) == 0,
  }

  var body = json.object().put("bytes", terms.bytes).put("max_depth", terms.max_depth)
  if terms.owner is some(owner) { body = body.put("owner_id", Int(owner) + 2) }
  body = body.put("include_wanted", terms.include_wanted)
  report = @clients[@rng.below(3)].post("/sweeps", body.finish())
  files = @records.swept(terms).sorted()
  if files.is_empty() {
    expect is_refusal(report, 409, "nothing_to_free")
    @met.add(:nothing_to_free)
    return
  }

  outcomes: List<Text> = files.map(_ => "rebuildable")
  @proposals.push(Proposal { id: report.int_at("id"), files, outcomes, sweep: terms })
  last = @proposals.size - 1
  @records.check_report(report, @proposals[last])
  match @rng.below(4) {
    0..=1 => @clean_up()
    2 => @want()
    else => {}
  }

  @apply(last, in_charge_of(files))
}

// One of the last few proposals, since the older ones are mostly stale.
fn Lab.recent_proposal(edit self) -> Int {
  @proposals.size - 1 - @rng.below(min(@proposals.size, 3))
}

fn Lab.act(edit self) {
  match @rng.below(27) {
    0 => @propose()
    1..=2 => @clean_up()
    3..=5 => @apply(@recent_proposal(), Person.all[@rng.below(3)])
    6..=8 => @want()
    9..=10 => if @rng.choice(@records.wants.keys()) is some(want) { @stop_wanting(want.0, want.1) }
    11..=13 => @restore()
    14..=15 => @mark_tool()
    16..=17 => @mark_runs()
    18 => @add_run()
    19 => @retract_run()
    20..=22 => @add_inputs()
    else => @sweep()
  }
}

// The proofs start from what `load` returns, so that has to be enough in the sense of
// `catalog.is_enough`.
fn Records.check_load(self, selected: [FileId]) {
  at_risk = @discarded.keys() + selected
  loaded = db.snapshot(tx => ledger.load(edit tx, selected))
  expect loaded.discarded == @discarded
  expect loaded.wanted == Set.of(at_risk.filter(file => @is_wanted(file)))
  expect loaded.runs == @runs().filter(run => run.outputs.any(file => at_risk.has(file)))
}

fn Lab.compare(edit self) {
  expect @records.stranded().is_empty()
  gone = @records.discarded.keys().sorted()
  expect lab.discarded_ids() == spaced(gone)
  @records.check_load(@some_files(3)[1..])

  proposal = @proposals[@recent_proposal()]
  @records.check_report(admin().get("/cleanups/{proposal.id}"), proposal)

  project = 1 + @rng.below(2)
  due = gone.filter(file => @records.wants.has((project, file)))
  @records.check_steps(admin().get("/projects/{project}/rebuilds"), "items", due, gone)
}

// Call this in a scene with an empty database. Returns the situations that the history met.
fn play(seed: Int, actions: Size) -> Set<Situation> {
  clients: List<TestClient> = [lab.add_member("ann"), lab.add_member("bo"), admin()]
  var history = Lab { rng: random.new(seed), clients }
  for client in clients[..2] { _ = lab.add_project(client) }
  for tool in 1..=3 { _ = lab.add_tool("tool {tool}") }
  for file in all_files {
    _ = lab.add_file(history.client(owner_of(file)), "/{file}", size_of(file))
  }

  for _ in 0..7 { history.add_run() }
  for _ in 0..5 { history.want() }
  history.propose()

  for _ in 0..actions {
    history.act()
    history.compare()
  }

  history.met
}

test "the server agrees with the model through a lab's random history" {
  set_time_limit(5m)
  var met = Set<Situation>()
  for seed in 0..16 { with_server(() => met.add_all(play(seed, actions: 81))) }

  expect Situation.all.filter(situation => not met.has(situation)) == []
}
