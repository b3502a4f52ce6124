// Makes each neighborhood one choice in a table's filter, however its schools spell it.
import locale
import extra/data_table { FilterOption, Query }
import ../../share/names { name_key }

pub type Choices { by_key: Map<Text, Text> }

// Each school is a name and a neighborhood. The first by name gives a choice its spelling.
pub fn Choices.new(take schools: List<(Text, Text)>) -> Choices {
  locale.sort_by(edit schools, school => school.0)
  var by_key = Map<Text, Text>()
  for (_, neighborhood) in schools {
    _ = by_key.get_or_insert(name_key(neighborhood), neighborhood)
  }

  // A table offers no choice for a blank.
  by_key[""] = ""
  Choices { by_key }
}

pub fn Choices.choice_for(self, neighborhood: Str) -> Text {
  @by_key.get(name_key(neighborhood)) else neighborhood
}

// A choice stays ticked when another school comes first and gives it a new spelling. The filter has
// to be on a field called `choice`.
pub fn Choices.respell(self, take query: Query) -> Query {
  for ticked in query.filter_values("choice") {
    choice = @choice_for(ticked)
    if choice != ticked {
      query = query.with_filter("choice", ticked, false).with_filter("choice", choice, true)
    }
  }

  query
}

// For a table that's given only the rows that a search finds, but still offers every row's choice.
pub fn options(choices: [Text]) -> List<FilterOption> {
  var found = List<FilterOption>()
  for value in Set.of(choices) {
    if not value.is_empty() { found.push(FilterOption { value, label: value }) }
  }

  locale.sort_by(edit found, option => option.label)
  found
}
