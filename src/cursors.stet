// The `next` of a page of points, which holds the sort keys of the page's last point, and going on
// from there.
//
// server/db_query's doesn't know which way each key goes. It also leaves out keys of over 1,000
// bytes and looks the point up again, which fails once that's deleted or its share has ended.
import filters { Filter }
import json { Json }
import ./indexes
import ./paging
import ./points { Point }
import ./search_rows { Rows }
import ./sort_keys { SortKey, Value }

// `sort` is a column's name, after a minus sign if it's descending.
data Key is Json { sort: Text, value: Value }

// Older builds sent a bare list of keys. That has to be refused, since its page may have been in
// the database's order for text.
data SearchCursor is Json { keys: List<Key> }

pub fn next(order: [SortKey], last: Point) -> Text {
  keys = order.map(key => Key { sort: spelling(key), value: key.column.value_of(last) })
  paging.encode_next(SearchCursor { keys })
}

// Fails with 400 unless the `next` was made for this order. Only a team's order has a surveyor, so
// that tells the scopes apart too.
fn values_in(after: Str, order: [SortKey]) -> List<Value> {
  cursor = paging.decode_next<SearchCursor>(
    after,
    found => found.keys.map(key => key.sort) == order.map(spelling),
  )
  cursor.keys.map(key => key.value)
}

fn spelling(key: SortKey) -> Text {
  if key.is_descending { "-{key.column.name}" } else { key.column.name }
}

// Leaves out the points up to the last one of the page that gave `after`, by narrowing the rows or
// by the filter that it returns. Where an index has the order, Postgres needn't read those points.
pub fn skip_seen(edit rows: Rows, order: [SortKey], after: Str) -> Filter {
  last = values_in(after, order)
  index = indexes.for_order(order, last) else return points_after(order, last)
  if index.after_last is some(range) {
    rows.points = rows.points.where(range)
    return filters.everything()
  }

  :all_of([points_from(order[0], last[0]), points_after(order, last)])
}

// Passes the points that come after the one with these values.
fn points_after(order: [SortKey], last: [Value]) -> Filter {
  // A point comes later if it's beyond one key, and ties on all of those before that.
  var ways = List<Filter>(), ties = List<Filter>()
  for at, key in order {
    (is_tied, is_beyond) = compared_with(key, last[at])
    ways.push(:all_of(ties + [is_beyond]))
    ties.push(is_tied)
  }

  :any_of(ways)
}

// Passes the points that tie with `last` or are beyond it, in a way that an index can serve. The
// key's column mustn't have nulls.
fn points_from(key: SortKey, last: Value) -> Filter {
  filters.compare(
    key.column.name,
    if key.is_descending { :at_most } else { :at_least },
    for_filter(last),
  )
}

// Returns the tests that a point ties with `last`, and that it comes after it. A null sorts as the
// largest value, and any comparison with one is false.
fn compared_with(key: SortKey, last: Value) -> (Filter, Filter) {
  (field, value) = (key.column.name, for_filter(last))
  if last is :null {
    is_null = Filter.is_null(:field(filters.Name { text: field }))
    return (is_null, if key.is_descending { :none_of([is_null]) } else { filters.no_rows() })
  }

  is_beyond: Filter = if key.is_descending {
    filters.compare(field, :less, value)
  } else {
    :none_of([filters.compare(field, :at_most, value)])
  }

  (filters.compare(field, :equal, value), is_beyond)
}

fn for_filter(value: Value) -> filters.Value {
  match value {
    :null => :null
    :int(number) => :int(number)
    :text(text) => :text(text)
    :date(date) => :date(date)
  }
}
