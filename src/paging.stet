// How a client asks for one page of a list.
import codec
import error
import server/http
import server/store
import ./state { Name }

pub type PageSize = Int where 1 <= it <= 1000

// `from` is the `next` of the page before.
pub data PageQuery is http.Query { from: Text = "", limit: PageSize = 100 }

pub type Listing = casts | shorelines | transects

// The `next` of a page that ends at this name. It's safe in a URL, and isn't valid if it's cut
// short.
fn Listing.cursor(self, last: Str) -> Text { "{codec.hex(last)}.{@name}" }

// Returns the name that a cursor was made from, or none if this list wouldn't have made it.
fn Listing.name_in(self, cursor: Str) -> Name? {
  bytes = try codec.from_hex(cursor.cut('.').0)
  last = try Name.of(try bytes.utf8())
  if @cursor(last) == cursor { last } else { none }
}

// Returns the page of the rows that was asked for, each as `view` shows it. The store's own paging
// isn't used, since it gives the first page for a cursor that it can't read.
pub fn PageQuery.page<V: Copy + Owned, Item: Copy + Owned>(
  self,
  listing: Listing,
  take rows: store.Iter<Text, V>,
  view: fn(Str, V) -> Item,
) -> store.Page<Item> {
  require not rows.has_started

  after = listing.name_in(@from)
  if after is none and not @from.is_empty() {
    fail error.with_field(
      error.bad_request("it has to be the next of one of this list's pages"),
      "from",
    )
  }

  var items = List<Item>(), last = ""
  for row in rows.after(after) {
    if items.size == @limit { return store.Page { items, next: listing.cursor(last) } }
    last = row.key()
    items.push(row.read(it => view(last, it)))
  }

  store.Page { items, next: none }
}
