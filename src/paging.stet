// Lists that are sent a page at a time.
import json { Json }
import server/http { Response }
import server/store

pub type PageSize = Int where 1 <= it <= 200
pub data Wanted is http.Query { cursor: Text = "", limit: PageSize = 50 }

// `next` is the cursor of the following page, if there is one.
data Page<T> { items: List<T>, next: Text? }
Page<T: Json> is Json { writes_null = true }

pub fn reply<T: Owned + Json>(take page: store.Page<T>) -> Response {
  http.json_of(200, Page { items: take page.items, next: take page.next })
}
