// The rules for paths. An entry may be a folder, and discarding that would delete any entry inside
// it. So entries mustn't overlap.
import sql
import server/db { Tx }
import ./access { Files }
import ./catalog { FileId }

// A path has only one spelling. If a file could be entered twice, discarding the entry that nobody
// wants would delete the one that somebody does.
pub type FilePath = Text
  where is_plain_path(it),
    "must be an absolute path of up to 1024 bytes, with no ASCII control characters and no empty, . or .. parts"

fn is_plain_path(path: Str) -> Bool {
  parts = path.strip_prefix("/") else return false
  path.size <= 1024
    and path.bytes.all(byte => byte >= ' ' and byte != 127)
    and parts.split('/').all(part => part != "" and part != "." and part != "..")
}

// Picks out the entries inside a folder. Their paths are between these two in the order of bytes,
// where "0" comes just after "/". That may not be the database's own order.
pub fn is_inside(folder: Str) -> sql.Fragment<Files> {
  (start, end) = ("{folder}/", "{folder}0")
  "path collate \"C\" > {start} and path collate \"C\" < {end}"
}

// Returns the path of an entry that's around this one or inside it.
pub fn find_overlap(edit tx: Tx, path: Str) -> Text? {
  // Without the `order by`, the planner may scan the table in the hope of an early match.
  tx.one<Text>("""
    select path from {access.files()} where path = any({folders_around(path)})
    union all (
      select path from {access.files()} where {is_inside(path)}
      order by path collate "C" limit 1)
    limit 1
    """)
}

fn folders_around(path: Str) -> List<Text> {
  var folders = List<Text>()
  for at in 1..path.size {
    if path[at] == '/' { folders.push(path[..at]) }
  }

  folders
}

// Returns each entry that's around another or inside one, as some in an old catalog are.
pub fn find_overlapping(edit tx: Tx) -> Set<FileId> {
  // No path has a control character. So with one in place of each slash, the paths inside a folder
  // come just after it, and before its `bound`. A join would be quadratic on a plan that was made
  // while the catalog was small.
  Set.of(tx.all<FileId>("""
    select id from (
      select id, key, bound, lead(key) over in_order as next_key,
        max(bound) over (in_order rows between unbounded preceding and 1 preceding) as earlier_bound
      from (
        select id, replace(path collate "C", '/', chr(1)) as key,
          replace(path collate "C", '/', chr(1)) || chr(2) as bound
        from {access.files()}) entry
      window in_order as (order by key)) placed
    where next_key < bound or key < earlier_bound
    """))
}
