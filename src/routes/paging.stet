// How every list is asked for and sent.
import json { Json }
import server/http
import server/store

pub type PageSize = Int where 1 <= it <= 200

// `from` is the `next` of the page before.
pub data PageQuery { from: Text = "", limit: PageSize = 50 }
pub PageQuery is http.Query

pub data Page<T> { items: List<T>, next: Text? }
pub Page<T: Json> is Json { writes_null = true }

pub fn Page.of<T: Owned>(take page: store.Page<T>) -> Page<T> {
  Page { items: take page.items, next: page.next }
}
