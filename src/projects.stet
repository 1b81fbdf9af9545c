// The routes for projects, and the files that they want.
import error
import json { Json }
import sql { Row }
import server/db { Page, Tx }
import server/http { Created, MaybeStaff, SignedIn }
import server/row
import server/row_ids { Id }
import ./access { Projects }
import ./files { File }
import ./ledger
import ./request_types { FileIds, Name, Paging }
import ./routes

pub fn add_routes(edit router: http.Router<Text>) {
  routes.change(edit router, "POST /projects", add_project)
  routes.read(edit router, "GET /projects", list_projects)
  routes.change(edit router, "POST /projects/:id/wants", want)
  routes.query(edit router, "GET /projects/:id/wants", list_wants)
  routes.change(edit router, "DELETE /projects/:id/wants/:file_id", stop_wanting)
}

pub data Project is Json, Row { id: Id<Projects>, name: Text, owner_id: Int }
data NewProject is Json { name: Name }

fn add_project(user: MaybeStaff<Text>, edit tx: Tx, new: NewProject) -> Created<Project> {
  Created(row.required(tx.execute_one<Project>("""
    insert into {access.projects()} (name, owner_id) values ({new.name}, {access.account_id(user)})
    returning *
    """)))
}

fn list_projects(_: SignedIn<Text>, paging: Paging) -> Page<Project> {
  db.page<Project>(access.projects(), "id", paging.page())
}

pub fn find(edit tx: Tx, id: Int) -> Project {
  error.found(tx.find<Project>(access.projects(), id))
}

data NewWants is Json { files: FileIds }

// A project may want anyone's files.
fn want(user: MaybeStaff<Text>, edit tx: Tx, id: Int, new: NewWants) {
  access.require_acts_for(user, find(edit tx, id).owner_id)
  _ = files.find_all(edit tx, new.files)
  ledger.make(edit tx, :want(id, new.files))
}

fn list_wants(_: SignedIn<Text>, edit tx: Tx, id: Int, paging: Paging) -> Page<File> {
  _ = find(edit tx, id)
  wanted = access.files()
    .where("id in (select want.file_id from {access.wants()} where want.project_id = {id})")
  tx.page<File>(wanted, "id", paging.page())
}

fn stop_wanting(user: MaybeStaff<Text>, edit tx: Tx, id: Int, file_id: Int) {
  access.require_acts_for(user, find(edit tx, id).owner_id)
  tx.must_change(
    "delete from {access.wants_to_remove()} where project_id = {id} and file_id = {file_id}"
  )
}
