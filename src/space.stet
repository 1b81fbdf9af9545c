// Shows where the stored bytes are.
import json { Json }
import sql { Row }
import server/db { Tx }
import server/http { SignedIn }
import server/row
import ./routes
import ./scope { Scope }

pub fn add_routes(edit router: http.Router<Text>) {
  routes.query(edit router, "GET /space", show_space)
}

// The sizes of enough files add up to more than an Int holds, so the database's digits are sent on.
type Bytes = json.AsText<json.RawJson>

data Total is Row { files: Int, bytes: Bytes }
data Part is Json, Row { path: Text, bytes: Bytes }
data Owner is Json, Row { owner_id: Int, bytes: Bytes }
data Space is Json { files: Int, bytes: Bytes, parts: List<Part>, owners: List<Owner> }

const most_listed = 100

fn show_space(_: SignedIn<Text>, edit tx: Tx, scope: Scope) -> Space {
  stored = scope.stored_files(edit tx)
  total = row.required(
    tx.one<Total>("select count(*) as files, coalesce(sum(bytes), 0)::text as bytes from {stored}")
  )

  // An entry that's at `under` itself is in no part.
  folder = "{scope.under else ""}/"
  parts = tx.all<Part>("""
    select {folder} || name as path, sum(bytes)::text as bytes
    from (
      select split_part(substr(path, length({folder}) + 1), '/', 1) collate "C" as name, bytes
      from {stored}) inside
    where name <> '' group by name order by sum(bytes) desc, name limit {most_listed}
    """)

  owners = tx.all<Owner>("""
    select owner_id, sum(bytes)::text as bytes from {stored}
    group by owner_id order by sum(bytes) desc, owner_id limit {most_listed}
    """)

  Space { files: total.files, bytes: total.bytes, parts, owners }
}
