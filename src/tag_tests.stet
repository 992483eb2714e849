// Looking at the ways that a filter tests a point's tags, and rewriting them.
import filters { Filter }

pub fn are_in(filter: Filter) -> Bool { filter.paths()?.has(["tags"]) else true }

// Whether one side of an `or` looks for a word in the tags, as in a search box's filter.
pub fn has_word_under_or(filter: Filter) -> Bool {
  match filter {
    :any_of(parts) => parts.any(part => has_word(part, is_in_tags: false))
    :all_of(parts) => parts.any(has_word_under_or)
    else => false  // Under a `not`, an `or` is an `and`.
  }
}

// No index serves these comparisons.
fn has_word(filter: Filter, is_in_tags: Bool) -> Bool {
  match filter {
    :all_of(parts) | :any_of(parts) | :none_of(parts) =>
      parts.any(part => has_word(part, is_in_tags))
    :exists(_, test) => has_word(test, is_in_tags: true)
    :compare(_, :contains | :starts_with | :like, _) => is_in_tags
    else => false
  }
}

// Passes the same points, but each `or` tests the tags once, since Postgres reads them again for
// every test. So `tags.any(a) or b or tags.any(c)` becomes `b or tags.any(a or c)`.
pub fn merged(filter: Filter) -> Filter {
  match filter {
    :all_of(parts) => :all_of(parts.map(merged))
    :none_of(parts) => :none_of(parts.map(merged))
    :any_of(parts) => {
      var others = List<Filter>(), tests = List<Filter>()
      for side in parts.map(merged).flat_map(sides) {
        match side {
          :exists(relation, test) if relation == tags() => tests.push(test)
          else => others.push(side)
        }
      }

      if not tests.is_empty() { others.push(:exists(tags(), :any_of(tests))) }
      :any_of(others)
    }
    else => filter
  }
}

fn tags() -> filters.Name { filters.Name { text: "tags" } }

// Takes the brackets off an `or` that's one side of another.
fn sides(filter: Filter) -> List<Filter> {
  if filter is :any_of(parts) { parts } else { [filter] }
}

// Passes every point that `filter` might, without reading any tags.
pub fn left_out(filter: Filter) -> Filter {
  match filter {
    :all_of(parts) => :all_of(parts.map(left_out))
    :any_of(parts) => :any_of(parts.map(left_out))
    else => if are_in(filter) { filters.everything() } else { filter }
  }
}
