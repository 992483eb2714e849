// Reading the server's lists, from their first page to their last.
import json { Json }
import server/scenarios { TestClient }
import ./requests { Sent }

pub const point_lists: List<Text> = ["/points", "/tiles/0/0/0/points"]

pub data SeenPage<T> { items: List<T>, next: Text? }

pub SeenPage<T: Json> is Json

// `path` has to have a `?`.
pub fn page_at<T: Json + Owned>(surveyor: TestClient, path: Str, after: Str = "") -> SeenPage<T> {
  reply = surveyor.get("{path}&after={after}")
  json.try_decode<SeenPage<T>>(reply.body) else panic("not a page: {reply.body}")
}

// Follows `next` to the end, and returns each page's items as `show` writes them.
fn pages_at<T: Json + Owned>(
  surveyor: TestClient,
  path: Str,
  first_after: Str = "",
  show: fn(T) -> Text,
) -> List<List<Text>> {
  var pages = List<List<Text>>(), after = Text(first_after)
  loop {
    page = page_at<T>(surveyor, path, after)
    pages.push(page.items.map(item => show(item)))
    after = page.next else return pages
  }
}

// Returns the names of the points on every page, in order, as in "a b c".
pub fn names_at(surveyor: TestClient, path: Str) -> Text {
  pages_at<Sent>(surveyor, path, point => point.name).flat_map(page => page).join(" ")
}

pub fn search_for(surveyor: TestClient, filter: Str) -> Text {
  names_at(surveyor, "/points?filter={filter.percent_encode()}")
}

pub data SeenId is Json { surveyor: Text?, id: Int }

// Returns the ids on every page, as in "2 3 | 1". A bar begins a new page.
pub fn ids_at(surveyor: TestClient, path: Str, first_after: Str = "") -> Text {
  pages = pages_at<SeenId>(surveyor, path, first_after, point => "{point.id}")
  pages.map(page => page.join(" ")).join(" | ")
}

// Returns the points on every page, in order, as in "ann 1, bo 2".
pub fn team_at(reader: TestClient, path: Str, query: Str = "", first_after: Str = "") -> Text {
  pages = pages_at<SeenId>(reader, "{path}?scope=team&{query}", first_after, point => {
    owner = point.surveyor else panic("a team's point has no surveyor")
    "{owner} {point.id}"
  })

  pages.flat_map(page => page).join(", ")
}

pub fn team_search(reader: TestClient, filter: Str) -> Text {
  team_at(reader, "/points", "filter={filter.percent_encode()}")
}

data SeenShare { giver: Text, project: Text, reader: Text }

SeenShare is Json {
  giver as "from"
  reader as "with"
}

// Returns the shares on every page, each as in "ann Thames bo".
pub fn shares_of(surveyor: TestClient, limit: Int = 2) -> List<Text> {
  pages_at<SeenShare>(
    surveyor,
    "/shares?limit={limit}",
    item => "{item.giver} {item.project} {item.reader}",
  ).flat_map(page => page)
}

data SeenTag is Json { name: Text, count: Int }

// Returns the tags on every page, as in "bridge ×2, kerb ×1 | wall ×1". A bar begins a new page.
pub fn tags_of(surveyor: TestClient, query: Str = "", first_after: Str = "") -> Text {
  pages =
    pages_at<SeenTag>(surveyor, "/tags?{query}", first_after, tag => "{tag.name} ×{tag.count}")
  pages.map(page => page.join(", ")).join(" | ")
}
