// The facts that decide whether a file can be recovered.

pub type FileId = Int

// A recipe: given all of its inputs and its tool, it makes all of its outputs.
pub data Run { id: Int, has_tool: Bool, inputs: List<FileId>, outputs: List<FileId> }

// Every file that isn't in `discarded` is stored.
pub data Catalog { discarded: Set<FileId>, wanted: Set<FileId>, runs: List<Run> }

pub fn Catalog.after_discarding(self, files: [FileId]) -> Catalog {
  var discarded = copy @discarded
  discarded.extend(files)
  Catalog { discarded, wanted: @wanted, runs: @runs }
}
