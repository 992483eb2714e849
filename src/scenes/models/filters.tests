// A plain model of filters that look for words.
import ./pages { Survey, Walk }
import ./saved_points { ModelPoint }
import /src/main { with_server }
import /src/scenes/helpers/requests { Sent }

with main

type TextField = name | project | tags
type Matching = equal | contains | starts_with | ends_with

table Needle | spelling: Str {
  whole      | "pier"
  start      | "WA"
  end        | "2"
  absent     | "kerb"
}

type Term = word(TextField, Matching, Needle) | tagged_with_name | has_tags

// These are joined by `or`, `and` and `or`, from the inside out. Any of them may have a `not`.
data Negatable<T> { inner: T, sign: Sign }
type Sign = plain | bracketed | negated
type Choice = List<Negatable<Term>> where 1 <= it.size <= 4
type Conditions = List<Negatable<Choice>> where 1 <= it.size <= 2
type Question = List<Negatable<Conditions>> where 1 <= it.size <= 3

// Part of a filter, and whether it passes each of the model's points.
data Clause { text: Text, passes: List<Bool> }

fn Term.text(self) -> Text {
  match self {
    :has_tags => "tags.any()"
    :tagged_with_name => "tags.name = name"
    :word(field, matching, needle) => {
      name = if field is :tags { "tags.name" } else { field.name }
      match matching {
        :equal => "{name} = '{needle.spelling}'"
        :ends_with => "{name} like '%{needle.spelling}'"
        else => "{name} {matching.name} '{needle.spelling}'"
      }
    }
  }
}

fn Term.passes(self, point: Sent) -> Bool {
  match self {
    :has_tags => not point.tags.is_empty()
    :tagged_with_name => point.tags.has(point.name)
    :word(field, matching, needle) => {
      texts: List<Text> = match field {
        :name => [point.name]
        :project => [point.project]
        :tags => point.tags
      }

      word = needle.spelling.lower_ascii()
      texts.any(text => match matching {
        :equal => text == needle.spelling
        :contains => text.lower_ascii().contains(word)
        :starts_with => text.lower_ascii().starts_with(word)
        :ends_with => text.lower_ascii().ends_with(word)
      })
    }
  }
}

type Joiner = any | all

fn combine<T>(parts: [Negatable<T>], joiner: Joiner, to_clause: fn(T) -> Clause) -> Clause {
  clauses = parts.map(part => {
    clause = to_clause(part.inner)
    match part.sign {
      :plain => clause
      :bracketed => Clause { ..clause, text: "({clause.text})" }
      :negated => Clause {
        text: "not {clause.text}",
        passes: clause.passes.map(passes => not passes),
      }
    }
  })

  Clause {
    text: "("
      + clauses.map(clause => clause.text).join(if joiner is :any { " or " } else { " and " })
      + ")",
    passes: List.filled_by(clauses[0].passes.size, at => match joiner {
      :any => clauses.any(clause => clause.passes[at])
      :all => clauses.all(clause => clause.passes[at])
    }),
  }
}

fn to_clause(question: Question, points: [ModelPoint]) -> Clause {
  combine(question, :any, conditions => {
    combine(conditions, :all, choice => {
      combine(choice, :any, term => Clause {
        text: term.text(),
        passes: points.map(point => term.passes(point.sent)),
      })
    })
  })
}

test "a search for words finds the same points as a plain list, however they're combined" (
  survey: Survey,
  searches: [(Walk, Question); 12],
) {
  set_time_limit(5m)
  with_server(() => {
    (clients, points) = survey.save_all()
    for (walk, question) in searches {
      clause = to_clause(question, points)
      var found = List<ModelPoint>()
      for at, point in points {
        if clause.passes[at] { found.push(point) }
      }

      walk.expect_pages(clients[0], found, clause.text, _ => {})
    }
  })
}
