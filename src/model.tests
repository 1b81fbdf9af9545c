// A slow, plain reading of SPEC.md for the tests to compare with, and small catalogs to try it on.
import random
import ./catalog { Catalog, FileId, Run }

pub fn run(
  id: Int,
  inputs: [FileId],
  outputs: [FileId],
  has_tool: Bool = true,
  is_sound: Bool = true,
) -> Run {
  Run { id, is_sound, has_tool, inputs, outputs }
}

pub fn catalog_of(runs: [Run], wanted: [FileId] = [], discarded: [FileId] = []) -> Catalog {
  Catalog { discarded: Set.of(discarded), wanted: Set.of(wanted), runs }
}

// With so few files, generated runs often share them and form cycles.
pub const file_count = 6
pub type SmallId = Int where 0 <= it < file_count
pub type FewFiles = List<SmallId> where 1 <= it.size <= 3
pub type Flaw = no_tool | unsound
pub data SmallRun { flaw: Flaw?, inputs: FewFiles, outputs: FewFiles }
pub data SmallCatalog { runs: List<SmallRun>, wanted: List<SmallId>, discarded: List<SmallId> }

pub fn build(small: SmallCatalog) -> Catalog {
  var runs = List<Run>()
  for id, each in small.runs {
    (has_tool, is_sound) = (each.flaw is not some(:no_tool), each.flaw is not some(:unsound))
    runs.push(run(id, widened(each.inputs), widened(each.outputs), has_tool, is_sound))
  }

  catalog_of(runs, widened(small.wanted), widened(small.discarded))
}

pub fn widened(files: [SmallId]) -> List<FileId> { files.map(file => Int(file)) }

// The discarded files that are still missing after every run has been tried again and again.
pub fn lost_files(runs: [Run], discarded: [FileId]) -> List<FileId> {
  var lost = copy discarded
  for _ in discarded {
    for each in runs {
      if each.is_sound and each.has_tool and not each.inputs.any(input => lost.has(input)) {
        lost.retain(file => not each.outputs.has(file))
      }
    }
  }

  lost
}

// Carries out the steps as a researcher would, and says whether that ends with the file.
pub fn rebuilds(steps: [Run], discarded: [FileId], file: FileId) -> Bool {
  var missing = copy discarded
  for step in steps {
    if not step.is_sound or not step.has_tool { return false }
    if step.inputs.any(input => missing.has(input)) { return false }
    missing.retain(each => not step.outputs.has(each))
  }

  not missing.has(file)
}

// This stands for the depth of a file that can't be rebuilt.
pub const infinite = 1_000_000

// The depth of each discarded file, from trying every run again and again. Any other is 0.
pub fn depths(runs: [Run], discarded: [FileId]) -> Map<FileId, Int> {
  var least = Map.of(discarded, file => (file, infinite))
  loop {
    before = copy least
    for each in runs.filter(each => each.is_sound and each.has_tool) {
      deepest = each.inputs.map(input => least.get(input) else 0).max() else 0
      for file in each.outputs.filter(file => discarded.has(file)) {
        least[file] = min(least[file], deepest + 1)
      }
    }

    if least == before { return least }
  }
}

pub fn keeps_depth_rule(
  runs: [Run],
  discarded: [FileId],
  leaving: [FileId],
  max_depth: Int,
) -> Bool {
  before = depths(runs, discarded)
  not depths(runs, discarded + leaving)
    .any((file, depth) => { depth > max_depth and depth > (before.get(file) else 0) })
}

// What a sweep chooses from these files and their sizes, which are in the order to try them.
pub fn swept_files(
  runs: [Run],
  discarded: [FileId],
  candidates: [(FileId, Int)],
  goal: Int,
  max_depth: Int,
) -> List<FileId> {
  var chosen = List<FileId>(), freed = 0
  for (file, bytes) in candidates {
    if freed < goal and keeps_depth_rule(runs, discarded, chosen + [file], max_depth) {
      chosen.push(file)
      freed += bytes
    }
  }

  chosen
}

// How many rounds all of the steps take, if each starts as soon as its inputs are there.
pub fn rounds(steps: [Run], discarded: [FileId]) -> Int {
  made_in = depths(steps, discarded)
  steps.flat_map(step => step.inputs.map(input => 1 + (made_in.get(input) else 0))).max() else 0
}

// The selected files that stay, if each is tried in turn: first to see whether it can be rebuilt,
// and then whether anything that's wanted would be lost.
pub fn rescued_files(facts: Catalog, largest_first: [FileId]) -> List<FileId> {
  var gone = facts.discarded.keys()
  for file in largest_first {
    if not lost_files(facts.runs, gone + [file]).has(file) { gone.push(file) }
  }

  for file in largest_first {
    is_harmless = not lost_files(facts.runs, gone + [file]).any(lost => facts.wanted.has(lost))
    if is_harmless { gone.push_unique(file) }
  }

  largest_first.filter(file => not gone.has(file))
}

// As in the service, nothing is wanted that's already lost.
pub fn made_safe(facts: Catalog) -> Catalog {
  lost = lost_files(facts.runs, facts.discarded.keys())
  Catalog { ..copy facts, wanted: facts.wanted.filter(file => not lost.has(file)) }
}

// Up to `count` of a tangled catalog's 20 files.
pub fn some_files(edit rng: random.Rng, count: Size) -> List<FileId> {
  List.filled_by(count, _ => rng.below(20))
}

pub fn tangled_runs(edit rng: random.Rng) -> List<Run> {
  var runs = List<Run>()
  for id in 0..10 + rng.below(30) {
    inputs = some_files(edit rng, 1 + rng.below(3))
    outputs = some_files(edit rng, 1 + rng.below(2))
    runs.push(run(id, inputs, outputs, rng.below(8) > 0))
  }

  runs
}
