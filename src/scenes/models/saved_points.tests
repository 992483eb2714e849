// What the plain models have in common: the values that they draw, and a point that's been saved.
// No model may use the server's own code, or one slip could be in both.
import format
import json { Json }
import /src/scenes/helpers/requests { Sent }
import /src/tiles { Zoom }

// These pixels at zoom 24 were worked out apart from the server, in Python. The first two are on
// either side of a tile's corner.
pub table Spot | latitude_e7: Int | longitude_e7: Int | x: Int        | y: Int {
  corner       | 515_007_554      | -1_245_833        | 2_145_997_311 | 1_428_313_599
  across       | 515_007_553      | -1_245_832        | 2_145_997_312 | 1_428_313_601
  opera        | -338_567_844     | 1_512_152_967     | 3_951_552_409 | 2_577_203_959
  pole         | 900_000_000      | 1_800_000_000     | 4_294_967_295 | 0
}

pub fn Spot.tile(self, zoom: Zoom) -> Text { "{zoom}/{@x >> (32 - zoom)}/{@y >> (32 - zoom)}" }

pub table Word | spelling: Str {
  lower        | "pier"
  upper        | "Wall"
  accented     | "été"
}

const words_by_bytes: List<Word> = [:upper, :lower, :accented]

// They join in this order, which isn't that of their names' bytes.
pub table Mate | spelling: Str {
  ann          | "ann"
  bo           | "bo"
  zoe          | "Zoe"
}

// Two of them are enough where nothing is shared.
pub table Person | mate: Mate {
  ann            | :ann
  bo             | :bo
}

// There are few of each value, so that steps often meet.
pub type Day = Int where 1 <= it <= 3
pub type SmallId = Int where 1 <= it <= 3
pub type Words = List<Word> where it.size <= 3
pub data Mark { spot: Spot, project: Word, day: Day, tags: Words }

pub fn Mark.sent(self) -> Sent {
  Sent {
    latitude_e7: @spot.latitude_e7,
    longitude_e7: @spot.longitude_e7,
    project: @project.spelling,
    date: "2027-02-0{@day}",
    tags: @tags.map(tag => Text(tag.spelling)),
  }
}

pub fn Mark.saved(self, owner: Mate, id: Int) -> ModelPoint {
  ModelPoint { owner, id, spot: @spot, sent: @sent() }
}

// A point that's been saved.
pub data ModelPoint { owner: Mate, id: Int, spot: Spot, sent: Sent }

pub fn ModelPoint.is_in(self, project: Word) -> Bool { @sent.project == project.spelling }

pub fn ModelPoint.has_tag(self, tag: Word) -> Bool { @sent.tags.has(tag.spelling) }

pub data Listed is Json { id: Int, point: format.Flat<Sent> }

// Returns what the server should send for a point that was saved from a Mark.
pub fn ModelPoint.listed(self) -> Listed {
  tags = words_by_bytes.filter(word => @has_tag(word)).map(word => Text(word.spelling))
  Listed { id: @id, point: format.Flat(Sent { ..@sent, tags }) }
}

// Returns what `tags_of` should for these points, with one tag on each page.
pub fn tally(points: [ModelPoint]) -> Text {
  var pages = List<Text>()
  for word in words_by_bytes {
    count = points.count(point => point.has_tag(word))
    if count > 0 { pages.push("{word.spelling} ×{count}") }
  }

  pages.join(" | ")
}

pub table SortField | spelling: Str {
  surveyor          | "surveyor"
  id                | "id"
  project           | "project"
  date              | "date"
  latitude          | "latitude_e7"
  longitude         | "longitude_e7"
  name              | "name"
  tags              | "tags.name"
  tagged_id         | "tags.point_id"
}

pub data SortKey { field: SortField, is_descending: Bool }

pub fn sort_query(keys: [SortKey]) -> Text {
  "sort="
    + keys.map(key => (if key.is_descending { "-" } else { "" }) + key.field.spelling).join(",")
}

// A point with no tags sorts as the largest.
pub fn ModelPoint.value(self, key: SortKey) -> (Int, Text) {
  tags = @sent.tags.sorted()
  match key.field {
    :surveyor => (0, @owner.spelling)
    :project => (0, @sent.project)
    :name => (0, @sent.name)
    :date => (0, @sent.date)
    :latitude => (@sent.latitude_e7, "")
    :longitude => (@sent.longitude_e7, "")
    :tags | :tagged_id if tags.is_empty() => (1, "")
    :id | :tagged_id => (0, @id.zero_pad(3))
    :tags => (0, tags[if key.is_descending { tags.size - 1 } else { 0 }])
  }
}
