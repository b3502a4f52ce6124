// Finding a school in a list, by the search or the neighborhood filter.
import csv
import random
import test_tabs { BrowserTab, css, open_tab, role }
import unicode
import server/scenarios { anonymous, wait }
import ../share/samples { birchs_figures }
import ./main { play }
import ./schools
import ./testing/cast { Cast }
import ./testing/sample_schools { accepted_alder }

with scenarios, test_tabs

fn accept_school(alder: Cast, name: Str, neighborhood: Str) {
  alder.with_small_school(name, neighborhood).publish(birchs_figures())
}

// Alder is in "Northside". Each of the others has a name and a neighborhood, and 10 places.
fn alder_among(others: [(Str, Str)]) -> Cast {
  alder = accepted_alder()
  for (name, neighborhood) in others { accept_school(alder, name, neighborhood) }
  alder
}

fn visitors_list(alder: Cast, is_closed: Bool) -> BrowserTab {
  if is_closed { alder.close_year() }
  open_tab(if is_closed { "/years/2027" } else { "/" })
}

fn listed(tab: BrowserTab) -> List<Text> { tab.texts(css(".school, .row-link")) }

fn search(tab: BrowserTab, typed: Str) -> List<Text> {
  tab.type(css("input[type=search]"), typed)
  wait(1s)
  listed(tab)
}

fn numbered_schools() -> Cast {
  names: [Str] = ["PS 1", "PS 9", "PS 10", "PS 20", "PS 202", "Marshall"]
  alder_among(names.map(name => (name, "Harbor"[..])))
}

test "a visitor's search finds no school by its date or its places" {
  play(() => {
    tab = visitors_list(numbered_schools(), each(false, true))
    expect search(tab, "PS 202") == ["PS 202"] and tab.is_visible("10 places at 1 school")
    expect search(tab, "PS 20") == ["PS 20", "PS 202"]
    expect search(tab, "Mar") == ["Marshall"]
    expect search(tab, "ps harbor 9") == ["PS 9"]
    expect search(tab, "37").is_empty() and search(tab, "2027").is_empty()
    expect not tab.screen().contains("No school has published")
    tab.click("Reset")
    expect listed(tab).size == 7
  })
}

test "a planner's search finds no sheet by a count" {
  play(() => {
    tab = numbered_schools().planner.open_tab("/sheets")
    expect search(tab, "PS 10") == ["PS 10"]
    expect search(tab, "accepted").size == 7
  })
}

test "a planner's search finds no school by its range of grades" {
  play(() => {
    tab = numbered_schools().planner.open_tab("/schools")
    expect search(tab, "PS 1") == ["PS 1", "PS 10"]
    expect search(tab, "ann north") == ["Alder"]
  })
}

// Their digits and letters are also in the dates, counts and grades that are listed beside them.
const awkward_schools: [(Str, Str)] = [
  ("PS 1", "Harbor"),
  ("PS 10", "north side"),
  ("PS 2027", "Zone 37"),
  ("École 1,000", "Marché"),
  ("Room 1000", "NORTHSIDE"),
  ("Unit 1.5", ""),
  ("St. Mark's K–1", "Ward 1,5"),
]

const odd_searches = "|  |ECOLE|marche|hárbor|ps1|1harbor|northside|side north|1000|1.000|1.5|15|01"
  + "|2027-03-01|k-1|ps\u{a0}10|ps\t10|\u{3000}ps"

fn simplified(text: Str) -> Text {
  var plain = unicode.lower(text)
  for (fancy, bare) in [("é", "e"), ("á", "a"), ("–", "-")] { plain = plain.replace(fancy, bare) }
  for space in ["\u{a0}", "\u{3000}", "\t"] { plain = plain.replace(space, " ") }
  plain
}

// Tries each word that the rows show, so it also covers a column that's added later. `others` is
// what else every row may be found by.
fn expect_found_only_by_names(tab: BrowserTab, others: Str, has_neighborhoods: Bool = true) {
  shown = tab.texts(css("tbody td")).join(" ").words().list().map(word => word.utf8_lossy())
  everyone = awkward_schools + [("Alder"[..], "Northside"[..])]
  for typed in Set.of(shown + odd_searches.split('|').list().map(it => Text(it))) {
    // A planner's tables also read these as numbers, and so find "1000" and "1.5".
    if not others.is_empty() and typed is "1,000" | "1.000" | "1,5" { continue }
    wanted = simplified(typed).split(' ').list().map(word => Text(word))
    matches = everyone.filter(((name, neighborhood)) => {
      text = simplified("{name} {if has_neighborhoods { neighborhood } else { "" }} {others}")
      wanted.all(word => text.contains(word))
    })

    expect (typed, search(tab, typed).sorted()) == (typed, matches.map(it => Text(it.0)).sorted())
  }
}

test "a visitor finds a school exactly when each word is in its name or neighborhood" {
  set_time_limit(2m)
  play(() => {
    (is_closed, hides_column) = each((false, false), (true, false), (false, true))
    tab = visitors_list(alder_among(awkward_schools), is_closed)
    if hides_column {
      tab.click("Columns")
      tab.click(role(:checkbox, "Neighborhood"))
      tab.press("escape")
    }

    expect_found_only_by_names(tab, "")
  })
}

test "a planner finds a school exactly by its name, neighborhood and principals" {
  set_time_limit(2m)
  play(() => {
    expect_found_only_by_names(alder_among(awkward_schools).planner.open_tab("/schools"), "ann")
  })
}

test "a planner finds a sheet exactly by its school's name and its status" {
  set_time_limit(2m)
  play(() => {
    expect_found_only_by_names(
      alder_among(awkward_schools).planner.open_tab("/sheets"),
      "accepted",
      has_neighborhoods: false,
    )
  })
}

// ## The neighborhood filter

const filter_button = "button:not(th *)"
const choice_label = "label:has([type=checkbox])"

// Opens the filter, and gives each choice with its number of schools.
fn open_filter(tab: BrowserTab) -> List<Text> {
  tab.click(css(filter_button, showing: "Neighborhood"))
  tab.texts(css(choice_label))
}

fn tick(tab: BrowserTab, position: Int) {
  tab.click(css("{choice_label}:nth-of-type({position + 1}) input"))
}

fn scattered_schools() -> Cast {
  alder_among([("Birch", "Northside "), ("Cedar", "north side"), ("Elm", "Harbor"), ("Fir", " ")])
}

test "a neighborhood is one choice however it's spelled, and its schools keep their spellings" {
  play(() => {
    is_closed = each(false, true)
    tab = visitors_list(scattered_schools(), is_closed)
    expect listed(tab) == ["Alder", "Birch", "Cedar", "Elm", "Fir"]
    expect open_filter(tab) == ["Harbor 1", "Northside 3"]
    tick(tab, 1)
    expect listed(tab) == ["Alder", "Birch", "Cedar"] and tab.is_visible("57 places at 3 schools")
    expect tab.texts(css("tbody td:nth-child(2)")) == ["Northside", "Northside", "north side"]
    download = anonymous().get(if is_closed { "/years/2027/places.csv" } else { "/places.csv" })
    expect csv.rows(download.body, ',')
        .filter(row => row[2] == "Kindergarten")
        .map(row => copy row[1])
      == ["Northside", "Northside ", "north side", "Harbor", " "]
  })
}

test "a ticked neighborhood keeps its schools through a new spelling or a choice of grade" {
  play(() => {
    alder = scattered_schools()
    tab = open_tab("/")
    _ = open_filter(tab)
    tick(tab, 1)
    tab.press("escape")
    accept_school(alder, "Acacia", "NORTH SIDE")
    wait(5s)
    expect listed(tab) == ["Acacia", "Alder", "Birch", "Cedar"]
    tab.click("Grade 2")
    expect listed(tab) == ["Alder"] and open_filter(tab) == ["NORTH SIDE 1"]

    tick(tab, 0)
    tab.press("escape")
    tab.click("All grades")
    expect open_filter(tab) == ["Harbor 1", "NORTH SIDE 4"]
    tick(tab, 0)
    tab.press("escape")
    tab.click("Grade 2")
    expect listed(tab).is_empty() and open_filter(tab) == ["Harbor 0", "NORTH SIDE 1"]
  })
}

test "a planner's ticked neighborhood follows a new spelling, and a search reads each school's own" {
  play(() => {
    alder = alder_among([("Birch", "north side"), ("Elm", "Harbor")])
    tab = alder.planner.open_tab("/schools")
    expect open_filter(tab) == ["Harbor 1", "Northside 2"]
    tick(tab, 1)
    tab.press("escape")
    expect listed(tab) == ["Alder", "Birch"]

    _ = alder.with_small_school("Acacia", neighborhood: "NORTH SIDE")
    wait(5s)
    expect listed(tab) == ["Acacia", "Alder", "Birch"]
    expect open_filter(tab) == ["Harbor 1", "NORTH SIDE 3"]
    expect tab.texts(css("{choice_label}:has(:checked)")) == ["NORTH SIDE 3"]
    tab.press("escape")
    expect search(tab, "northside") == ["Alder"]
  })
}

test "a search reads a school's own spelling, and leaves every neighborhood to choose" {
  play(() => {
    tab = visitors_list(scattered_schools(), false)
    expect search(tab, "northside") == ["Alder", "Birch"]
    expect open_filter(tab) == ["Harbor 0", "Northside 2"]
  })
}

test "a list is sorted by its neighborhoods as they're written, with blanks last" {
  play(() => {
    _ = alder_among([("Birch", " "), ("Cedar", "Eastgate"), ("Elm", "East Village")])
    tab = open_tab("/")
    tab.click(css("th button", text: "Neighborhood"))
    expect listed(tab) == ["Elm", "Cedar", "Alder", "Birch"]
  })
}

test "a list whose schools have no neighborhood offers none" {
  play(() => {
    alder = alder_among([("Birch", " "), ("Cedar", "")])
    alder.planner.send(Server.schools.set_in_lottery(alder.school_id, false))
    expect open_filter(open_tab("/")).is_empty()
  })
}

// Each row is one neighborhood's spellings, but for the first, which is of none.
const spellings: [[Str]] = [
  ["", " ", "\u{200b}", "\u{a0}\u{ad}"],
  ["Old Port", "old port ", "OLDPORT", "Old\u{200b}Port", " Old  Port"],
  ["Öld Port", "O\u{308}ld port", "ÖLD PORT"],
  ["Ward 1, East: 5%", "ward 1,east:5%"],
]

// These aren't in the order of their bytes, or of their ids.
const drawn_names: [Str] = ["Zion", "PS 10", "aspen", "PS 9", "École", "Fir", "beech", "Oak"]

// For a longer search, allow more seeds.
type Seed = Int where 0 <= it <= 11

test "each neighborhood is one choice, spelled as its first school has it, and lists just its own" (
  seed: Seed,
) {
  set_time_limit(2m)
  play(() => {
    var rng = random.new(seed)
    var schools: Map<Text, (Int, Text)> = Map()
    alder = alder_among([])
    schools["Alder"] = (spellings.size, "Northside")
    for name in drawn_names {
      place = rng.below(spellings.size)
      spelling = spellings[place][rng.below(spellings[place].size)]
      schools[name] = (place, spelling)
      accept_school(alder, name, spelling)
    }

    tab = match each("open", "closed", "planner's") {
      "planner's" => alder.planner.open_tab("/schools")
      year => visitors_list(alder, year == "closed")
    }

    (by_name, choices) = (listed(tab), open_filter(tab))
    var places_left = Set.of(schools.values().map(it => it.0).filter(place => place > 0))
    for position, choice in choices {
      tick(tab, position)
      (place, spelling) = schools.get(listed(tab)[0]) else panic("it's one of these schools")
      members = by_name.filter(name => schools.get(name)?.0 == place)
      expect listed(tab) == members and places_left.has(place)
      expect choice.words().list() == "{spelling} {members.size}".words().list()
      _ = places_left.swap_remove(place)
      tick(tab, position)
    }

    expect places_left.is_empty() and listed(tab).size == schools.size
  })
}
