// What the lists have in common: the size of a page, and how a `next` is written.
import codec
import error
import json { Json }
import server/owned

// Reads a list's `after` and `limit` from the query string.
pub type Paging = owned.Wanted<1_000>

// Clients keep a `next` across releases, so neither this nor a cursor's JSON may change.
pub fn encode_next<T: Json>(cursor: T) -> Text { codec.base64_url(json.encode(cursor)) }

// Fails with 400, in the library's words, unless `next` holds a cursor that's for this list.
pub fn decode_next<T: Json + Owned>(next: Str, is_for_list: fn(T) -> Bool) -> T {
  match json.try_decode<T>(codec.from_base64(next)?.utf8() else "") {
    some(cursor) if is_for_list(cursor) => cursor
    else =>
      fail error.bad_request("after has to be the value of next from an earlier page in this order")
  }
}
