// A slow, plain reading of SPEC.md for the tests to compare with, and small catalogs to try it on.
import ./catalog { Catalog, FileId, Run }

pub fn run(id: Int, inputs: [FileId], outputs: [FileId], has_tool: Bool = true) -> Run {
  Run { id, has_tool, inputs, outputs }
}

pub fn catalog_of(runs: [Run], wanted: [FileId] = [], discarded: [FileId] = []) -> Catalog {
  Catalog { discarded: Set.of(discarded), wanted: Set.of(wanted), runs }
}

// With so few files, generated runs often share them and form cycles.
pub const file_count = 6
pub type SmallId = Int where 0 <= it < file_count
pub type FewFiles = List<SmallId> where 1 <= it.size <= 3
pub data SmallRun { lacks_tool: Bool, inputs: FewFiles, outputs: FewFiles }
pub data SmallCatalog { runs: List<SmallRun>, wanted: List<SmallId>, discarded: List<SmallId> }

pub fn build(small: SmallCatalog) -> Catalog {
  var runs = List<Run>()
  for id, each in small.runs {
    runs.push(run(id, widened(each.inputs), widened(each.outputs), not each.lacks_tool))
  }

  catalog_of(runs, widened(small.wanted), widened(small.discarded))
}

pub fn widened(files: [SmallId]) -> List<FileId> { files.map(file => Int(file)) }

// The discarded files that are still missing after every run has been tried again and again.
pub fn lost_files(runs: [Run], discarded: [FileId]) -> List<FileId> {
  var lost = copy discarded
  for _ in discarded {
    for each in runs {
      if each.has_tool and not each.inputs.any(input => lost.has(input)) {
        lost.retain(file => not each.outputs.has(file))
      }
    }
  }

  lost
}

// Carries out the steps as a researcher would, and says whether that ends with the file.
pub fn rebuilds(steps: [Run], discarded: [FileId], file: FileId) -> Bool {
  var missing = copy discarded
  for step in steps {
    if not step.has_tool or step.inputs.any(input => missing.has(input)) { return false }
    missing.retain(each => not step.outputs.has(each))
  }

  not missing.has(file)
}
