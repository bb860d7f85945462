// What the lists of ids, builds, pins and keys have in common. The lists of changes go by a cursor
// instead, which is in cursors.stet.
import json { Json }
import server/http
import server/store

pub type PageSize = Int where 1 <= it <= 10_000
pub data Wanted is http.Query { from: Text = "", limit: PageSize = 1000 }

// `next` is the `from` of the following page, or null on the last one.
pub data Page<T: Owned> { items: List<T>, next: Text? }
pub Page<T: Json + Owned> is Json { writes_null = true }

pub fn Page.of(take page: store.Page<T>) -> Page<T> { Page { items: page.items, next: page.next } }
