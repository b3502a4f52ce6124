// Steps that several scenes take on the page.
import test_tabs { BrowserTab, css }
import server/scenarios { wait }
import ../../share/figures { Entry, Figures }
import ./cast { Cast }
import ./planning { name_year }

pub fn sign_in_by_form(tab: BrowserTab, name: Str, password: Str) {
  tab.type("Email", "{name}@example.com")
  tab.type("Password", password)
  tab.click("Sign in")
}

pub fn fill_in(tab: BrowserTab, figures: Figures) {
  for Entry { grade, enrolled, capacity, places } in figures.entries {
    tab.type("{grade.label} enrolled", "{enrolled else 0}")
    tab.type("{grade.label} room capacity", "{capacity else 0}")
    tab.type("{grade.label} new places", "{places else 0}")
  }
}

// What's in a form's fields, as `in_short` would write it.
pub fn fields_in_short(tab: BrowserTab) -> Text {
  tab.texts(css(".grade-table td:first-child"))
    .map(grade => {
      ["enrolled", "room capacity", "new places"]
        .map(figure => tab.value("{grade} {figure}"))
        .map(typed => if typed.is_empty() { "–" } else { typed })
        .join("/")
    })
    .join(" ")
}

// Keeps news from a tab for 20 seconds, and leaves the year named 2027–28. The last change of name
// answers the request for updates that's already open, and the next request is held up.
pub fn stop_updates(cast: Cast, tab: BrowserTab) {
  name_year(cast.planner, 2030)
  wait(1s)
  tab.set_network(:late_request(20s), only: "/_calls/live")
  name_year(cast.planner, 2027)
  wait(1s)
}
