// Lists are sent a page at a time.
import json { Json }
import server/http
import server/store

pub type PageSize = Int where 1 <= it <= 1_000

pub const usual_size = 100

// `from` is the previous page's `next`.
pub data Wanted is http.Query { from: Text = "", limit: PageSize = usual_size }

pub data Listing<T> { items: List<T>, next: Text? }
pub Listing<T: Json> is Json { writes_null = true }

pub fn listing<T: Owned>(take page: store.Page<T>) -> Listing<T> {
  Listing { items: take page.items, next: take page.next }
}

pub fn Listing.map<T, U: Owned>(self, convert: fn(T) -> U) -> Listing<U> {
  Listing { items: @items.map(convert), next: @next }
}
