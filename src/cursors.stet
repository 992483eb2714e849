// The `next` of a page of points, which holds the sort keys of the page's last point.
//
// server/db_query's doesn't know which way each key goes. It also leaves out keys of over 1,000
// bytes and looks the point up again, which fails once that's deleted or its share has ended.
import filters { Filter, Sort }
import json { Json }
import time { Date }
import ./paging

pub type Value = null | int(Int) | text(Text) | date(Date)

// `sort` is spelled as in a query, such as `-date`.
pub data Key is Json { sort: Text, value: Value }

// Older builds sent a bare list of keys. That has to be refused, since its page may have been in
// the database's order for text.
data SearchCursor is Json { keys: List<Key> }

// The fields in `order` have to pick out one point together. `value_of` gives the last point's.
pub fn next(order: [Sort], value_of: fn(Str) -> Value) -> Text {
  keys = without_repeats(order)
    .map(sort => Key { sort: spelling(sort), value: value_of(field_of(sort)) })
  paging.encode_next(SearchCursor { keys })
}

// Fails with 400 unless the `next` was made for this order. Only a team's order has a `surveyor`,
// so that tells the scopes apart too.
pub fn keys_in(cursor: Str, order: [Sort]) -> List<Key> {
  sorts = without_repeats(order).map(spelling)
  paging.decode_next<SearchCursor>(cursor, found => found.keys.map(key => key.sort) == sorts).keys
}

// Passes the points that come after the one with these keys.
pub fn points_after(keys: [Key], order: [Sort]) -> Filter {
  // A point comes later if it's beyond one key, and ties on all of those before that.
  var ways = List<Filter>(), ties = List<Filter>()
  for at, sort in without_repeats(order) {
    (is_tied, is_beyond) = compared_with(sort, keys[at].value)
    ways.push(:all_of(ties + [is_beyond]))
    ties.push(is_tied)
  }

  :any_of(ways)
}

// Passes the points that tie with a key or are beyond it, in a way that an index can serve. Its
// field mustn't have nulls.
pub fn points_from(key: Key, sort: Sort) -> Filter {
  filters.compare(
    field_of(sort),
    if sort.descending { :at_most } else { :at_least },
    key.value.for_filter(),
  )
}

// Returns the tests that a point ties with `last`, and that it comes after it. A null sorts as the
// largest value, and any comparison with one is false.
fn compared_with(sort: Sort, last: Value) -> (Filter, Filter) {
  (field, value) = (field_of(sort), last.for_filter())
  if last is :null {
    is_null = Filter.is_null(:field(filters.Name { text: field }))
    return (is_null, if sort.descending { :none_of([is_null]) } else { filters.no_rows() })
  }

  is_beyond: Filter = if sort.descending {
    filters.compare(field, :less, value)
  } else {
    :none_of([filters.compare(field, :at_most, value)])
  }

  (filters.compare(field, :equal, value), is_beyond)
}

fn Value.for_filter(self) -> filters.Value {
  match self {
    :null => :null
    :int(number) => :int(number)
    :text(text) => :text(text)
    :date(date) => :date(date)
  }
}

// Only a field's first use can affect the order, so a `next` has each at most once.
fn without_repeats(order: [Sort]) -> List<Sort> {
  var sorts = List<Sort>()
  for sort in order {
    if not sorts.any(earlier => earlier.path == sort.path) { sorts.push(sort) }
  }

  sorts
}

fn field_of(sort: Sort) -> Text { sort.path.join(".") }

fn spelling(sort: Sort) -> Text {
  if sort.descending { "-{field_of(sort)}" } else { field_of(sort) }
}
