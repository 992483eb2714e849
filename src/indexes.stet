// The indexes that have a surveyor's points in an order that a search can ask for.
import sql
import ./collations { by_filter_bytes }
import ./search_rows { Searched }
import ./sort_keys { SortKey, Value }

pub type IndexOrder {}
type Direction {}
type Beyond {}

// `after_last` is the condition for the points that follow a given one in that `order`.
pub data Index { order: sql.Fragment<IndexOrder>, after_last: sql.Where<Searched>? }

// Returns the index that begins with the order's first key, if there's one. Each goes on by the id,
// in the same direction. If that's the whole of `order`, and `last` has a point's values for its
// keys, the index has an `after_last`.
pub fn for_order(order: [SortKey], last: [Value] = []) -> Index? {
  first = order[0]
  direction: sql.Fragment<Direction> = if first.is_descending { "desc" } else { "asc" }
  beyond: sql.Fragment<Beyond> = if first.is_descending { "<" } else { ">" }
  is_whole = order[1..].all(key => key == SortKey { ..first, column: :id })

  match first.column {
    :id => Index {
      order: "id {direction}",
      after_last: if is_whole and last is [:int(id)] { "id {beyond} {id}" } else { none },
    }
    :date => Index {
      order: "date {direction}, id {direction}",
      after_last: if is_whole and last is [:date(date), :int(id)] {
        "(date, id) {beyond} ({date}, {id})"
      } else {
        none
      },
    }
    :project => Index {
      order: "project {by_filter_bytes} {direction}, id {direction}",
      after_last: if is_whole and last is [:text(project), :int(id)] {
        "(project {by_filter_bytes}, id) {beyond} ({project}, {id})"
      } else {
        none
      },
    }
    else => none
  }
}
