// Makes each neighborhood one choice in a table's filter, however its schools spell it.
import locale
import extra/data_table { Column, FilterOption, Query }
import ../../share/names { name_key }

// Each school is a name and a neighborhood. The table's rows keep their `choice_for` in `field`.
// Give the table this `column` and `query`, and hand each new query to `keep`.
pub helper filter(field: Str, schools: List<(Text, Text)>) {
  var kept = Query {}
  live choices = Choices(schools)
  pub live query = @choices.respell(field, @kept)
  live ticked = @query.filter_values(field)

  pub fn keep(changed: Query) { @kept = changed }

  pub fn choice_for(neighborhood: Str) -> Text { @choices.choice_for(neighborhood) }

  // `offered` has every row's choice, since the table may only be given those that a search finds.
  pub fn column(offered: [Text]) -> Column {
    data_table.column(field, "Neighborhood", options: options(offered + @ticked), searchable: false)
  }
}

type Choices { by_key: Map<Text, Text> }

// The first school by name gives a choice its spelling.
fn Choices.new(take schools: List<(Text, Text)>) -> Choices {
  locale.sort_by(edit schools, school => school.0)
  var by_key = Map<Text, Text>()
  for (_, neighborhood) in schools {
    _ = by_key.get_or_insert(name_key(neighborhood), neighborhood)
  }

  // A table offers no choice for a blank.
  by_key[""] = ""
  Choices { by_key }
}

fn Choices.choice_for(self, neighborhood: Str) -> Text {
  @by_key.get(name_key(neighborhood)) else neighborhood
}

// A choice stays ticked when another school comes first and gives it a new spelling.
fn Choices.respell(self, field: Str, take query: Query) -> Query {
  for ticked in query.filter_values(field) {
    choice = @choice_for(ticked)
    if choice != ticked {
      query = query.with_filter(field, ticked, false).with_filter(field, choice, true)
    }
  }

  query
}

fn options(choices: [Text]) -> List<FilterOption> {
  var found = List<FilterOption>()
  for value in Set.of(choices) {
    if not value.is_empty() { found.push(FilterOption { value, label: value }) }
  }

  locale.sort_by(edit found, option => option.label)
  found
}
