// The order of a search: which column each of its keys goes by, and what a point has there.
import filters { Sort }
import time { Date }
import ./points { Point }
import ./scopes { Scope }

// What a search's rows can be sorted by. A `next` holds these names, so they mustn't change.
pub type Column =
  | id
  | latitude_e7
  | longitude_e7
  | project
  | date
  | name
  | surveyor_bytes
  | first_tag
  | last_tag
  | id_if_tagged

pub data SortKey { column: Column, is_descending: Bool = false }

// Returns the keys for a sort that has been checked, with more to break its ties. Together they
// pick out one point. Only a column's first use can affect the order, so it has each at most once.
pub fn order_for(scope: Scope, sort: [Sort]) -> List<SortKey> {
  tie_breakers: List<SortKey> = match scope {
    :mine => [SortKey { column: :id, is_descending: sort.last()?.descending else false }]
    :team => [SortKey { column: :surveyor_bytes }, SortKey { column: :id }]
  }

  var order = List<SortKey>()
  for key in sort.map(key_for) + tie_breakers {
    if not order.any(earlier => earlier.column == key.column) { order.push(key) }
  }

  order
}

// A sort by a point's tags goes by their least value, or their greatest if it's descending.
fn key_for(sort: Sort) -> SortKey {
  column: Column = match sort.path {
    ["id"] => :id
    ["latitude_e7"] => :latitude_e7
    ["longitude_e7"] => :longitude_e7
    ["project"] => :project
    ["date"] => :date
    ["name"] => :name
    ["surveyor"] => :surveyor_bytes
    ["tags", "name"] => if sort.descending { :last_tag } else { :first_tag }
    ["tags", "point_id"] => :id_if_tagged
    else => panic("a sort by any other field is refused")
  }

  SortKey { column, is_descending: sort.descending }
}

pub type Value = null | int(Int) | text(Text) | date(Date)

pub fn Column.value_of(self, point: Point) -> Value {
  match self {
    :id => :int(point.id)
    :latitude_e7 => :int(point.latitude_e7)
    :longitude_e7 => :int(point.longitude_e7)
    :project => :text(point.project)
    :date => :date(point.date)
    :name => :text(point.name)
    :surveyor_bytes => :text(point.surveyor else panic("a team's point has its surveyor"))
    :first_tag => :text(point.tags.first() else return :null)
    :last_tag => :text(point.tags.last() else return :null)
    :id_if_tagged => if point.tags.is_empty() { :null } else { :int(point.id) }
  }
}
