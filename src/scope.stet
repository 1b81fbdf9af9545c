// The filters that `GET /space` and a sweep share.
import sql
import server/db { Tx }
import server/http
import ./access { Files }
import ./accounts
import ./paths { FilePath }

// Some of the catalog, or all of it if there's no filter.
pub data Scope is http.Query { under: FilePath? = none, owner_id: Int? = none }

// Refuses the request if the owner is unknown.
pub fn Scope.stored_files(self, edit tx: Tx) -> sql.Rows<Files> {
  var rows = access.files().where("is_stored")
  if @owner_id is some(owner_id) {
    accounts.require_known(edit tx, owner_id)
    rows = rows.where("owner_id = {owner_id}")
  }

  if @under is some(under) {
    rows = rows.where("path = {under} or ({paths.is_inside(under)})")
  }

  rows
}
