// A search's sort order, and the tag that ties a page's `next` to it.
import codec
import error
import filters
import json
import sha256

pub type SortOrder { pub readonly keys: List<filters.Sort> }

const newest_first: Str = "-taken_at"

// Fails with a 400 if the text can't be read. It may be blank.
pub fn parse(text: Str) -> SortOrder {
  var keys = filters.parse_sort(if text.is_blank() { newest_first } else { text })

  // Samples with no ratio come last in both directions.
  for edit key in keys {
    key.null_is_smallest = key.descending and key.path == ["ratio"]
  }

  SortOrder { keys }
}

// The library's cursor says which fields it's for, but not their directions. So a `next` begins
// with this, which is hashed because an order can be too long to repeat in a URL.
pub type Tag { text: Text }

pub fn SortOrder.tag(self) -> Tag {
  described = json.encode(@keys.map(key => (key.path, key.descending)))
  Tag { text: codec.hex(sha256.sha256(described)[..8]) }
}

pub fn Tag.next_for(self, cursor: Str) -> Text { @text + cursor }

pub fn Tag.cursor_in(self, next: Str) -> Text {
  next.strip_prefix(@text) else fail error.bad_request(
    "after has to be the value of next from an earlier page in this order"
  )
}
