// What every list reads from its query string. `from` is the `next` of the page before.
import server/http

pub type PageSize = Int where 1 <= it <= 1000
pub data Paging is http.Query { from: Text = "", limit: PageSize = 100 }
