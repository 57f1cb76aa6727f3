import server/http

pub type PageSize = Int where 1 <= it <= 1_000

// The query of a list that's sent in pages. `from` is the `next` of the page before.
pub data Wanted is http.Query { from: Text = "", limit: PageSize = 200 }
