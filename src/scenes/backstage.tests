// Reaches a scene's database directly, without going through the server.
import sql
import server/db
import server/test_db

pub fn database_refuses(statement: sql.Statement) -> Bool {
  _ = db.execute(statement) catch _ { return true }
  false
}

pub fn every_row() -> List<List<Text?>> {
  test_db.rows("""
    select account::text from account union all select file::text from file
    union all select tool::text from tool union all select run::text from run
    union all select run_input::text from run_input union all select run_output::text from run_output
    union all select project::text from project union all select want::text from want
    union all select cleanup::text from cleanup union all select ruling::text from ruling
    order by 1
    """)
}
