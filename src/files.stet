// The routes that record, list and remove the lab's files.
import error
import json { Json }
import sql { Row }
import server/db { Page, Tx }
import server/http { Created, MaybeStaff, SignedIn }
import server/row
import server/row_ids { Id }
import ./access { Files }
import ./accounts
import ./catalog { FileId }
import ./paths { FilePath }
import ./refusals
import ./request_types { Paging }
import ./routes

pub fn add_routes(edit router: http.Router<Text>) {
  routes.change(edit router, "POST /files", add_file)
  routes.read(edit router, "GET /files", list_files)
  routes.read(edit router, "GET /files/:id", show_file)
  routes.change(edit router, "POST /files/:id/restore", restore_file)
  routes.change(edit router, "DELETE /files/:id", remove_file)
}

// Up to 100 TB.
type FileSize = Int where 0 <= it <= 100_000_000_000_000

pub data File is Json, Row { id: Id<Files>, path: Text, bytes: Int, owner_id: Int, is_stored: Bool }
data NewFile is Json { path: FilePath, bytes: FileSize, owner_id: Int? = none }

fn add_file(user: MaybeStaff<Text>, edit tx: Tx, new: NewFile) -> Created<File> {
  owner_id = new.owner_id else access.account_id(user)
  files = access.files_of(user, owner_id)
  accounts.require_known(edit tx, owner_id)

  file = tx.execute_one<File>("""
    insert into {files} (path, bytes, owner_id) values ({new.path}, {new.bytes}, {owner_id})
    on conflict (path) do nothing returning *
    """)
    else fail error.conflict("that path is already in the catalog", code: "path_taken")

  if paths.find_overlap(edit tx, new.path) is some(other) {
    failure = error.conflict("that path overlaps an entry", code: "path_overlaps")
    fail refusals.with_detail(failure, "path", other, message_end: ": {other}")
  }

  Created(file)
}

data Filter is http.Query { owner_id: Int? = none, is_stored: Bool? = none, path: FilePath? = none }

fn list_files(_: SignedIn<Text>, filter: Filter, paging: Paging) -> Page<File> {
  var rows = access.files()
  if filter.owner_id is some(owner_id) { rows = rows.where("owner_id = {owner_id}") }
  if filter.is_stored is some(is_stored) { rows = rows.where("is_stored = {is_stored}") }
  if filter.path is some(path) { rows = rows.where("path = {path}") }
  db.page<File>(rows, "id", paging.page())
}

fn show_file(_: SignedIn<Text>, id: Int) -> File { error.found(db.find<File>(access.files(), id)) }

// Records that a discarded file is on disk again, as when it has been rebuilt.
fn restore_file(user: MaybeStaff<Text>, edit tx: Tx, id: Int) -> File {
  file = error.found(tx.find<File>(access.files(), id))
  tx.must_change(
    "update {access.files_of(user, file.owner_id)} set is_stored = true where id = {id}"
  )
  File { ..file, is_stored: true }
}

// This is for an entry that was made by mistake. It's no permission to delete any bytes.
fn remove_file(user: MaybeStaff<Text>, edit tx: Tx, id: Int) {
  file = error.found(tx.find<File>(access.files(), id))
  own_files = access.files_of(user, file.owner_id)

  // A discarded entry stays, so that its path stays taken. The cleanup that discarded it refers to
  // it too, but nothing in the database makes sure that there is one.
  if not file.is_stored or is_referred_to(edit tx, id) {
    fail error.conflict("a run, a project or a cleanup uses that entry", code: "in_use")
  }

  tx.must_change("delete from {own_files} where id = {id}")
}

// Each of these columns is also a foreign key, so the database would refuse to remove such a file.
fn is_referred_to(edit tx: Tx, id: FileId) -> Bool {
  row.required(tx.one<Bool>("""
    select exists (select 1 from {access.run_inputs()} where file_id = {id})
      or exists (select 1 from {access.run_outputs()} where file_id = {id})
      or exists (select 1 from {access.wants()} where file_id = {id})
      or exists (select 1 from {access.rulings()} where file_id = {id} or needed_for = {id})
    """))
}

// Returns each of the files once, in order of id. Refuses the request if one isn't in the catalog.
pub fn find_all(edit tx: Tx, ids: [FileId]) -> List<File> {
  found = tx.all<File>("select * from {access.files()} where id = any({ids}) order by id")
  known = Set.of(found.map(file => file.id.value))
  if ids.first_where(id => not known.has(id)) is some(unknown) {
    fail error.new(422, "there's no file {unknown}", code: "unknown_file")
  }

  found
}

pub fn by_id(edit tx: Tx, ids: [FileId]) -> Map<FileId, File> {
  Map.of(find_all(edit tx, ids), file => (file.id.value, copy file))
}
