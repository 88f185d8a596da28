// The query string that asks for a page of a desk's trades or of a day's causes.
import server/http
import ./books { Name, PageSize }

// `from` is the `next` of the page before, and is empty for the first.
pub data PageQuery is http.Query { instrument: Name?, from: Text = "", limit: PageSize = 100 }
