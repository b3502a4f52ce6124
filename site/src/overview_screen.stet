// The sheets that someone may see, with those that need them first.
import locale
import time
import extra/data_table
import ../../share/status { Status }
import ../../share/years { year_text }
import ../../src/account
import ../../src/overview { Summary }
import ./grade_chart { GradeChart }
import ./grade_table { count_text }
import ./layout { Shell }
import ./status_badge { StatusBadge }

view OverviewScreen() at "/sheets" in Shell {
  live me = await Server.account.me()
  live all = await Server.overview.all()
  live is_planner = @me?.is_planner else false
  live title = if @is_planner { "Sheets" } else { "Your sheets" }

  <title>{@title}</title>
  <header>
    <hgroup>
      <h1>{@title}</h1>
      if @all.years.open() is some(year) { <p class="year">"School year {year_text(year)}"</p> }
      if @all.due is some(due) { <DueDate due={due} summaries={@all.summaries}/> }
    </hgroup>
  </header>
  if not @all.summaries.is_empty() {
    <Totals summaries={@all.summaries}/>
    <SummaryTable summaries={@all.summaries}/>
    if @all.summaries.any(it => it.status is not :not_started) {
      <GradeChart totals={@all.by_grade}/>
    }
  } else if @is_planner {
    <p class="empty">
      <span>
        "Each school has a sheet. " <a href="/schools">"Add the first school"</a> " to begin."
      </span>
    </p>
  } else {
    <p class="empty">
      "You haven't been given a school yet. Ask a district planner to add you to yours."
    </p>
  }
}

view DueDate(due: time.Date, summaries: [Summary]) {
  var today = locale.local_date(Clock.now())
  live missing = summaries.count(it => it.status.is_with_school() and it.published is none)

  task follow_the_calendar {
    loop {
      await sleep(1m)
      @today = locale.local_date(Clock.now())
    }
  }

  <p class="due">
    if @today is some(today) and due < today {
      "Sheets were due on {locale.date(due)}."
      if @missing > 0 {
        <b class="danger">" {@missing.with_noun("is", "are")} overdue."</b>
      }
    } else {
      "Sheets are due on {locale.date(due)}."
    }
  </p>
}

view Totals(summaries: [Summary]) {
  <dl class="stats">
    <div><dt>"Awaiting review"</dt><dd>"{summaries.count(it => it.status is :handed_in)}"</dd></div>
    <div>
      <dt>"Accepted"</dt>
      <dd>"{summaries.count(it => it.status is :accepted)} of {summaries.size}"</dd>
    </div>
    <div>
      <dt>"Places visitors see"</dt><dd>{count_text(summaries.sum(it => it.published else 0))}</dd>
    </div>
    <div>
      <dt>"Could offer more"</dt><dd>{count_text(summaries.sum(it => it.could_add else 0))}</dd>
    </div>
  </dl>
}

view SummaryTable(summaries: List<Summary>) {
  live statuses = Status.all.map(it => data_table.FilterOption { value: it.name, label: it.label })
  live columns = [
    data_table.column("name", "School"),
    data_table.column("status", "Status", options: @statuses, cell_class: "card-top"),
    data_table.column("proposed", "Proposed", searchable: false),
    data_table.column("could_add", "Could offer more", searchable: false),
    data_table.column("published", "Visitors see", searchable: false),
    data_table.column("warnings", "Warnings", cell_class: "wrap", has_data: false),
  ]
  live table = data_table.table(
    summaries.sorted_by(it => it.name[..]),
    it => it.id,
    @columns,
    default_sort: "status",
  )

  // A principal's one or two schools need no search.
  live is_long = summaries.size > 5

  <div class="stack summaries">
    if @is_long { <data_table.Toolbar table={@table}/> }
    <data_table.Table table={@table} label="Sheets">
      view cell(summary, field) {
        match field {
          "name" => <a class="row-link" href="/sheets/{summary.id}">{summary.name}</a>
          "status" => <StatusBadge status={summary.status}/>
          "proposed" => "{count_text(summary.proposed)}"
          "could_add" => "{count_text(summary.could_add)}"
          "published" => "{count_text(summary.published)}"
          else => <Warnings summary={summary}/>
        }
      }
    </data_table.Table>
    if @is_long { <data_table.Footer table={@table}/> }
  </div>
}

view Warnings(summary: Summary) {
  if summary.outdated > 0 {
    <span class="status danger">
      "No room for {summary.outdated.with_noun("public place", "public places")}"
    </span>
  } else if summary.too_many > 0 {
    <span class="status danger">
      "{summary.too_many.with_noun("place", "places")} over the limit"
    </span>
  } else if summary.crowded_groups > 0 {
    <span class="status warning">
      {summary.crowded_groups.with_noun("crowded year group", "crowded year groups")}
    </span>
  }
}
