// What the routes of several files take from a request, and allow it.
import json { Json }
import server/http
import ./state { NewRemark }

type PageSize = Int where 1 <= it <= 100
pub data Paging is http.Query { from: Text = "", limit: PageSize = 50 }

// For conflicts and deadlines, each of which takes a search.
type ShortPageSize = Int where 1 <= it <= 20
pub data ShortPaging is http.Query { from: Text = "", limit: ShortPageSize = 20 }

// The body of a withdrawal or a dismissal.
pub data Reasoned is Json { reason: NewRemark }

// For a write that searches a case. On the largest, that comes close to the usual limit.
pub const searching = http.Options { cpu: 1s }
