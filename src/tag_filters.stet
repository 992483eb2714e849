// Looking at the ways that a filter tests a point's tags, and rewriting them.
import filters { Filter, Name }

pub fn are_in(filter: Filter) -> Bool { filter.paths()?.has(["tags"]) else true }

// Whether one side of an `or` looks for a word in the tags, as in a search box's filter.
pub fn has_word_under_or(filter: Filter) -> Bool {
  match filter {
    :any_of(parts) => parts.any(part => has_word(part, is_in_tags: false))
    :all_of(parts) => parts.any(has_word_under_or)
    else => false  // Under a `not`, an `or` is an `and`.
  }
}

// No index serves these comparisons.
fn has_word(filter: Filter, is_in_tags: Bool) -> Bool {
  match filter {
    :all_of(parts) | :any_of(parts) | :none_of(parts) =>
      parts.any(part => has_word(part, is_in_tags))
    :exists(_, test) => has_word(test, is_in_tags: true)
    :compare(_, :contains | :starts_with | :like, _) => is_in_tags
    else => false
  }
}

// Passes the same points, but each `or` tests the tags once, since Postgres reads them again for
// every test. So `tags.any(a) or b or tags.any(c)` becomes `b or tags.any(a or c)`.
pub fn merged(filter: Filter) -> Filter {
  match filter {
    :all_of(parts) => :all_of(parts.map(merged))
    :none_of(parts) => :none_of(parts.map(merged))
    :any_of(parts) => {
      var others = List<Filter>(), tests = List<Filter>()
      for side in parts.map(merged).flat_map(sides) {
        match side {
          :exists(relation, test) if relation == tags() => tests.push(test)
          else => others.push(side)
        }
      }

      if not tests.is_empty() { others.push(:exists(tags(), :any_of(tests))) }
      :any_of(others)
    }
    else => filter
  }
}

fn tags() -> Name { Name { text: "tags" } }

// Takes the brackets off an `or` that's one side of another.
fn sides(filter: Filter) -> List<Filter> {
  if filter is :any_of(parts) { parts } else { [filter] }
}

// Passes every point that `filter` might, without reading any tags.
pub fn left_out(filter: Filter) -> Filter {
  match filter {
    :all_of(parts) => :all_of(parts.map(left_out))
    :any_of(parts) => :any_of(parts.map(left_out))
    else => if are_in(filter) { filters.everything() } else { filter }
  }
}

// Adds to each test of a point's tags that the tag has the same owner as the point. A team's filter
// needs this, since server/db_query joins two tables by one column, which is the point's id.
pub fn with_own_tags(filter: Filter) -> Filter {
  // Otherwise a search could find a point by the tags of a private one that has the same id.
  claim checks_each_owner(result)

  match filter {
    :all_of(parts) => :all_of(parts.map(with_own_tags))
    :any_of(parts) => :any_of(parts.map(with_own_tags))
    :none_of(parts) => :none_of(parts.map(with_own_tags))
    :exists(tags, test) => {
      tag_owner = Name { text: "surveyor_id" }
      point_owner = Name { text: "surveyor_id", levels_up: tags.levels_up + 1 }
      :exists(tags, :all_of([
        :compare(:field(tag_owner), :equal, :field(point_owner)),
        with_own_tags(test),
      ]))
    }
    :compare(_, _, _) | :one_of(_, _) | :is_null(_) => filter
  }
}

// ## Proofs

// Whether each test of related rows, however deep, needs them to have the owner of the row that
// the relation starts from.
spec fn checks_each_owner(filter: Filter) -> Bool {
  match filter {
    :all_of(parts) | :any_of(parts) | :none_of(parts) => {
      every at in 0..parts.size { checks_each_owner(parts[at]) }
    }
    :exists(relation, :all_of([:compare(:field(inner), :equal, :field(outer)), test])) => {
      inner.text == "surveyor_id"
        and inner.levels_up == 0
        and outer.text == "surveyor_id"
        and outer.levels_up == relation.levels_up + 1
        and checks_each_owner(test)
    }
    :exists(_, _) => false
    :compare(_, _, _) | :one_of(_, _) | :is_null(_) => true
  }
}
