// Every list is asked for and sent in the same way, a page at a time.
import json { Json }
import server/http
import server/store

pub type PageSize = Int where 1 <= it <= 1_000
pub data Wanted is http.Query { from: Text = "", limit: PageSize = 100 }

// `next` is the `from` of the following page, and is null on the last.
pub data Page<Item> { items: List<Item>, next: Text? }
pub Page<Item: Json> is Json { writes_null = true }

pub fn Page.new<Item: Owned>(take page: store.Page<Item>) -> Page<Item> {
  Page { items: page.items, next: page.next }
}
