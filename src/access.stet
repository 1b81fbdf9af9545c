// Who is calling, and which rows they may reach. The whole lab may read the whole catalog, so the
// rules here are about who may change it.

import error
import json { Json }
import keys
import sql { Row }
import server/auth
import server/http { MaybeStaff, SignedIn, Staff }
import server/row_ids { Id }
import server/tables

// ## Callers

// In order of rank, since the library knows a role by its number.
pub type Role = member | staff
pub Role is Json
pub Role is Row

// The first migration adds this account, which is staff.
pub const admin_id = 1

data TokenOwner is Row { id: Int, role: Role }

// The admin's token is a setting. Every other is stored, as its hash.
pub fn sign_in(request: http.SignInRequest, admin_token: keys.Key) -> auth.SignIn<Text> {
  proof = auth.verify_key("ADMIN_TOKEN", request.bearer(), admin_token) catch e {
    return auth.key_unavailable(e)
  }

  if proof is not none {
    return auth.by_proof_lookup(proof, _ => :found("{admin_id}", Int(Role.staff)))
  }

  auth.by_hash(request.bearer(), hash => {
    owner = Accounts.whole().find_by_token<TokenOwner>("token_hash", hash) else return :unknown
    :found("{owner.id}", Int(owner.role))
  })
}

// Refuses anyone but this account and staff.
pub fn require_acts_for(user: MaybeStaff<Text>, owner_id: Int) {
  claim succeeds == acts_for(user, owner_id)

  if user.staff is none and account_id(user) != owner_id {
    fail error.forbidden("only the owner or staff may do that", code: "not_owner")
  }
}

pub spec fn acts_for(user: MaybeStaff<Text>, owner_id: Int) -> Bool {
  user.staff is not none or user.caller.id.to_int() == some(owner_id)
}

pub fn account_id(user: MaybeStaff<Text>) -> Int {
  user.caller.id.to_int() else panic("sign_in gives an account's number as the caller's id")
}

// ## Accounts

pub type Accounts {}
Accounts is tables.Shared { name = "account" }

pub fn accounts_for_staff(_staff: Staff<Text>) -> sql.Writable<Accounts, sql.Everyone> {
  Accounts.rows()
}

pub fn accounts() -> sql.Rows<Accounts> { Accounts.rows().read_only() }

// ## Files

pub type Files {}

Files is tables.Shared {
  name = "file"
  fixed = ["path", "bytes"]
}

// This allows an `Id<Files>`, which a change's reply needs beside the row's text.
pub Files is row_ids.Table {
  Key = Int
  fn column() -> row_ids.Column { Files.whole().ids_in("id") }
}

pub fn files() -> sql.Rows<Files> { Files.rows().read_only() }

// A write to these has to leave the file stored.
pub fn files_of(user: MaybeStaff<Text>, owner_id: Int) -> sql.Writable<Files, sql.Everyone> {
  require_acts_for(user, owner_id)
  Files.rows()
    .restrict_to("owner_id = {owner_id}", after_write: "owner_id = {owner_id} and is_stored")
}

// ## Tools

pub type Tools {}

Tools is tables.Shared {
  name = "tool"
  fixed = ["name"]
}

pub Tools is row_ids.Table {
  Key = Int
  fn column() -> row_ids.Column { Tools.whole().ids_in("id") }
}

pub fn tools() -> sql.Rows<Tools> { Tools.rows().read_only() }

// A write to these has to leave the tool available.
pub fn available_tools(_staff: Staff<Text>) -> sql.Writable<Tools, sql.Everyone> {
  Tools.rows().restrict_to("true", after_write: "is_available")
}

// ## Runs

pub type Runs {}
Runs is tables.Shared { name = "run" }

pub Runs is row_ids.Table {
  Key = Int
  fn column() -> row_ids.Column { Runs.whole().ids_in("id") }
}

pub type RunInputs {}
RunInputs is tables.Shared { name = "run_input" }

pub type RunOutputs {}
RunOutputs is tables.Shared { name = "run_output" }

pub fn runs() -> sql.Rows<Runs> { Runs.rows().read_only() }
pub fn run_inputs() -> sql.Rows<RunInputs> { RunInputs.rows().read_only() }
pub fn run_outputs() -> sql.Rows<RunOutputs> { RunOutputs.rows().read_only() }

// A write to these has to leave the run sound, unless it deletes it.
pub fn runs_to_change() -> sql.Writable<Runs, sql.Everyone> {
  Runs.rows().restrict_to("true", after_write: "is_sound")
}

// The database can't tell a new run's files from ones that are added to an old recipe. So main.stet
// lets only the route that records a run call these, and later inputs go through the ledger.
pub fn new_run_inputs() -> sql.Writable<RunInputs, sql.Everyone> { RunInputs.rows() }
pub fn new_run_outputs() -> sql.Writable<RunOutputs, sql.Everyone> { RunOutputs.rows() }

// ## Projects

pub type Projects {}
Projects is tables.Shared { name = "project" }

pub Projects is row_ids.Table {
  Key = Int
  fn column() -> row_ids.Column { Projects.whole().ids_in("id") }
}

pub type Wants {}
Wants is tables.Shared { name = "want" }

pub fn projects() -> sql.Writable<Projects, sql.Everyone> { Projects.rows() }
pub fn wants() -> sql.Rows<Wants> { Wants.rows().read_only() }

// These can be deleted, but not added to or changed.
pub fn wants_to_remove() -> sql.Writable<Wants, sql.Everyone> {
  Wants.rows().restrict_to("true", after_write: "false")
}

// ## Cleanups

pub type CleanupRows {}

CleanupRows is tables.Shared {
  name = "cleanup"
  fixed = ["freed_bytes", "sweep"]
}

pub CleanupRows is row_ids.Table {
  Key = Int
  fn column() -> row_ids.Column { CleanupRows.whole().ids_in("id") }
}

pub type Rulings {}

Rulings is tables.Shared {
  name = "ruling"
  fixed = ["cleanup_id", "file_id", "outcome"]
}

pub fn cleanups() -> sql.Writable<CleanupRows, sql.Everyone> { CleanupRows.rows() }
pub fn rulings() -> sql.Writable<Rulings, sql.Everyone> { Rulings.rows() }

// ## Writes that could leave a wanted file lost
// package.stet lets only ledger.stet call these.

pub fn files_for_ledger() -> sql.Writable<Files, sql.Everyone> { Files.rows() }
pub fn wants_for_ledger() -> sql.Writable<Wants, sql.Everyone> { Wants.rows() }
pub fn tools_for_ledger() -> sql.Writable<Tools, sql.Everyone> { Tools.rows() }
pub fn runs_for_ledger() -> sql.Writable<Runs, sql.Everyone> { Runs.rows() }
pub fn run_inputs_for_ledger() -> sql.Writable<RunInputs, sql.Everyone> { RunInputs.rows() }
