// The query of a route that sends a list in pages.
import server/http

type PageSize = Int where 1 <= it <= 200

const default_page_size = 50

// `cursor` is the `next` of the page before.
pub data Paging is http.Query { cursor: Text = "", limit: PageSize = default_page_size }
