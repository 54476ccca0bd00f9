// How a request asks for one page of a list.
import server/owned

// A list's `after` and `limit`, from the query string.
pub type Paging = owned.Wanted<200>
