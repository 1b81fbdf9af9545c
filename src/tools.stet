// The routes for tools. Staff keep the list, since marking one available is a promise to the lab.
import error
import json { Json }
import sql { Row }
import server/db { Page, Tx }
import server/http { Created, SignedIn, Staff }
import server/row_ids { Id }
import ./access { Tools }
import ./ledger
import ./request_types { Name, Paging }
import ./routes

pub fn add_routes(edit router: http.Router<Text>) {
  routes.change(edit router, "POST /tools", add_tool)
  routes.read(edit router, "GET /tools", list_tools)
  routes.change(edit router, "PATCH /tools/:id", mark_tool)
}

pub data Tool is Json, Row { id: Id<Tools>, name: Text, is_available: Bool }
data NewTool is Json { name: Name }

fn add_tool(staff: Staff<Text>, edit tx: Tx, new: NewTool) -> Created<Tool> {
  Created(
    tx.execute_one<Tool>("""
      insert into {access.available_tools(staff)} (name) values ({new.name})
      on conflict (name) do nothing returning *
      """)
      else fail error.conflict("there's already a tool of that name", code: "name_taken")
  )
}

fn list_tools(_: SignedIn<Text>, paging: Paging) -> Page<Tool> {
  db.page<Tool>(access.tools(), "id", paging.page())
}

data Availability is Json { is_available: Bool }

fn mark_tool(staff: Staff<Text>, edit tx: Tx, id: Int, new: Availability) -> Tool {
  if new.is_available {
    tx.must_change("update {access.available_tools(staff)} set is_available = true where id = {id}")
  } else {
    ledger.make(edit tx, :retire_tool(id))
  }

  error.found(tx.find<Tool>(access.tools(), id))
}
