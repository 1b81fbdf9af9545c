// The routes for tools. Staff keep the list, since marking one available is a promise to the lab.
import error
import json { Json }
import sql { Row }
import server/db { Page, Tx }
import server/http { Created, SignedIn, Staff }
import server/row_ids { Id }
import server/verbs { Verbs }
import ./access { Tools }
import ./inputs { Name, Paging }

pub fn add_routes(edit router: http.Router<Text>) {
  router.change("POST /tools", add_tool)
  router.read("GET /tools", list_tools)
}

pub data Tool is Json, Row { id: Id<Tools>, name: Text, is_available: Bool }
data NewTool is Json { name: Name }

fn add_tool(staff: Staff<Text>, edit tx: Tx, new: NewTool) -> Created<Tool> {
  Created(
    tx.execute_one<Tool>("""
      insert into {access.available_tools(staff)} (name) values ({new.name})
      on conflict (name) do nothing returning *
      """)
      else fail error.conflict("there's already a tool of that name", code: "name_taken")
  )
}

fn list_tools(_: SignedIn<Text>, paging: Paging) -> Page<Tool> {
  db.page<Tool>(access.tools(), "id", paging.page())
}
