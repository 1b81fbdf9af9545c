// The kinds of route. main.stet lets a route be added in no other way, so what's done here is done
// for all of them. W is a handler's first parameter, and `..A` stands for those that are read from
// the request.
import error
import format
import json { Json }
import serving
import server/db { Tx }
import server/http { Input, Reply }
import server/marks
import server/repeats
import server/row_ids
import server/verbs { Caller, Outcome, Route, Verbs }
import ./proposals
import ./turns

// The handler sends one statement, which only reads.
pub inline fn read<W: Caller<Text>, A: record of Input + Named, R: Reply>(
  edit router: http.Router<Text>,
  route: Route<http.Reads, Text, Strict<W, A>, A, R>,
  handler: exposed fn(W, ..A) -> R fails error.Error allowing serving.Traceless and marks.InRead,
) {
  from handler

  router.read(route, (by: Strict<W, A>, ..args) => handler(by.caller, ..args))
}

// The handler sees the database as it was at one moment, and can't write.
pub inline fn query<W: Caller<Text>, A: record of Input + Named, R: Reply>(
  edit router: http.Router<Text>,
  route: Route<http.Reads, Text, Strict<W, A>, A, R>,
  handler: readonly fn(W, edit Tx, ..A) -> R fails error.Error allowing serving.Reads,
) {
  from handler

  router.query(
    route,
    (by: Strict<W, A>, edit tx: Tx, ..args) => handler(by.caller, edit tx, ..args),
  )
}

// The handler is one transaction, and no other writes while it runs.
pub inline fn change<W: Caller<Text>, A: record of Input + Named, O: row_ids.Searchable + Outcome of db.Recorded>(
  edit router: http.Router<Text>,
  route: Route<http.Writes, Text, Strict<W, A>, A, O>,
  handler: pure fn(W, edit Tx, ..A) -> O fails error.Error allowing marks.InTx,
  key: repeats.Use = :optional,
) {
  from handler

  router.change(route, key: key, f: (by: Strict<W, A>, edit tx: Tx, ..args) => {
    turns.wait_to_change(edit tx)
    handler(by.caller, edit tx, ..args)
  })
}

// Like `change`, but the handler only saves a proposal. No proposal depends on another, so several
// may run at once.
pub inline fn propose<W: Caller<Text>, A: record of Input + Named, O: row_ids.Searchable + Outcome of db.Recorded>(
  edit router: http.Router<Text>,
  route: Route<http.Writes, Text, Strict<W, A>, A, O>,
  handler: pure fn(W, edit Tx, ..A) -> O fails error.Error allowing marks.InTx,
) {
  from handler
  claim never uses db.Db.write except [proposals.save]

  router.change(route, (by: Strict<W, A>, edit tx: Tx, ..args) => {
    turns.wait_to_propose(edit tx)
    handler(by.caller, edit tx, ..args)
  })
}

// ## Names that a route doesn't take

// A caller whose request has nothing that the handler's inputs, A, would ignore.
pub check Strict<W, A> { caller: W }

pub Strict<W: Caller<Text>, A: record of Input + Named> is Caller<Text> {
  checks = W.checks
  role = W.role
  may_write = W.may_write
  never_refuses = W.never_refuses

  fn enter(by: W.By, request: http.Request) {
    W.enter(by, request)
    var parameters = List<Str>(), takes_body = false
    for part<F> in A {
      parameters.extend(F.parameters)
      if F.source is :body { takes_body = true }
    }

    require_only(request, parameters)
    if request.may_write() and not takes_body { require_no_fields(request) }
  }

  fn admit(take by: W.By, given: W.Given, edit tx: W.Tx) -> Strict<W, A> {
    Strict { caller: W.admit(by, given, edit tx) }
  }

  fn rank(self) -> Int { @caller.rank() }
}

// An input, with the query parameters that it reads.
pub trait Named { const parameters: List<Str> }

every http.Query is Named {
  parameters = format.names_of<Self, http.InQuery>()
}

every other type is Named {
  parameters = []
}

fn require_only(request: http.Request, parameters: [Str]) {
  query_string = request.target().cut('?').1 else return
  for pair in query_string.split('&') {
    written = pair.cut('=').0
    name = written.percent_decode(plus_is_space: true) else copy written
    if pair != "" and not parameters.has(name) {
      fail error.with_field(
        error.bad_request("isn't a parameter of this route", code: "unknown_name"),
        name,
      )
    }
  }
}

data NoFields is Json {}

fn require_no_fields(request: http.Request) {
  sent = request.any_sent()
  if not sent.body().is_empty() { _ = sent.read<NoFields>() }
}
