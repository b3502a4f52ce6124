// Finding a school in a list, by the search or the neighborhood filter.
import test_tabs { BrowserTab, css, open_tab, role }
import server/scenarios { wait }
import ./decisions { accepting }
import ./main { play }
import ./school { Profile }
import ./school_year { birchs_figures, close_year, name_year, unnamed_alder }
import ./schools
import ./sheets { Cast }

with scenarios, test_tabs

fn accept_school(alder: Cast, name: Str, neighborhood: Str) {
  profile = Profile { name, neighborhood, highest: :grade_1 }
  cast = Cast { ..alder, school_id: alder.planner.send(Server.schools.add(profile)) }
  cast.planner.send(Server.schools.add_principal(cast.school_id, cast.ann_id))
  cast.hand_in(birchs_figures())
  cast.planner.send(accepting(cast))
}

// Alder is in "Northside". Each of the others has a name and a neighborhood, and 10 places.
fn alder_among(others: [(Str, Str)]) -> Cast {
  alder = unnamed_alder()
  name_year(alder.planner, 2027)
  for (name, neighborhood) in others { accept_school(alder, name, neighborhood) }
  alder
}

fn visitors_list(alder: Cast, is_closed: Bool) -> BrowserTab {
  if is_closed { close_year(alder) }
  open_tab(if is_closed { "/years/2027" } else { "/" })
}

fn listed(tab: BrowserTab) -> List<Text> { tab.texts(css(".school, .row-link")) }

fn search(tab: BrowserTab, typed: Str) -> List<Text> {
  tab.type(css("input[type=search]"), typed)
  wait(1s)
  listed(tab)
}

fn numbered_schools() -> Cast {
  names: [Str] = ["PS 1", "PS 9", "PS 10", "PS 20", "PS 202", "Marshall"]
  alder_among(names.map(name => (name, "Harbor"[..])))
}

test "a visitor's search finds no school by its date or its places" {
  play(() => {
    tab = visitors_list(numbered_schools(), each(false, true))
    expect search(tab, "PS 202") == ["PS 202"] and tab.is_visible("10 places at 1 school")
    expect search(tab, "PS 20") == ["PS 20", "PS 202"]
    expect search(tab, "Mar") == ["Marshall"]
    expect search(tab, "ps harbor 9") == ["PS 9"]
    expect search(tab, "37").is_empty() and search(tab, "2027").is_empty()
  })
}

test "a planner's search finds no sheet by a count" {
  play(() => {
    tab = numbered_schools().planner.open_tab("/sheets")
    expect search(tab, "PS 10") == ["PS 10"]
    expect search(tab, "accepted").size == 7
  })
}

test "a planner's search finds no school by its range of grades" {
  play(() => {
    tab = numbered_schools().planner.open_tab("/schools")
    expect search(tab, "PS 1") == ["PS 1", "PS 10"]
    expect search(tab, "ann north") == ["Alder"]
  })
}
