// The types that several routes read from their requests.
import server/owned
import ./catalog { FileId }

pub type Name = Text where 1 <= it.char_count() <= 100

// A file that's listed more than once counts once.
pub type FileIds = List<FileId> where 1 <= it.size <= 10_000

// Reads a list's `after` and `limit` from the query string.
pub type Paging = owned.Wanted<1000>
