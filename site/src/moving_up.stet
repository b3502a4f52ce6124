// Each year group's size as it moves up, against the seats in each grade.
import fields
import extra/data_table
import ../../share/forecast { Forecast }

// The last row has no `group`, and gives the departures.
data Row { label: Text, group: Size? }

Row is fields.Fields

pub view MovingUp(forecast: Forecast) {
  live columns = columns_for(forecast)
  live table = data_table.table(rows_for(forecast), row => row.label, @columns)

  <section class="stack">
    <header class="row">
      <hgroup>
        <h2>"Moving up"</h2>
        <p class="muted">
          "Each row follows a year group, with its new pupils, through the later grades."
        </p>
      </hgroup>
      <ul class="legend end" aria-hidden="true">
        <li class="staying">"Enrolled"</li>
        <li class="new">"New"</li>
        <li class="excess">"No seat"</li>
      </ul>
    </header>
    <data_table.Table
      table={@table}
      label="Moving up"
      cards={false}
      class="moving-up pin-first"
      class.compact={forecast.lines.size > 10}
    >
      view cell(row, field) {
        if forecast.lines.find_where(line => line.grade.name == field) is some(room) {
          match row.group {
            some(group) => if group <= room {
              <Room forecast={forecast} group={group} room={room}/>
            }
            none => if room + 1 < forecast.lines.size {
              <span class="leaving muted">"{forecast.lines[room].departures} →"</span>
            }
          }
        } else {
          <span class.muted={row.group is none}>{row.label}</span>
        }
      }
    </data_table.Table>
    <small class="muted">
      "The district sets the departures. They come out of the pupils who are already enrolled, so every new pupil is counted all the way up."
    </small>
  </section>
}

fn columns_for(forecast: Forecast) -> List<data_table.Column> {
  [data_table.column("label", "Year group", sortable: false)] + forecast.lines.map(
    line => data_table.column(
      line.grade.name,
      if forecast.lines.size > 10 { line.grade.short } else { line.grade.label },
      has_data: false,
    )
  )
}

fn rows_for(forecast: Forecast) -> List<Row> {
  var rows = List<Row>()
  for group, line in forecast.lines { rows.push(Row { label: line.grade.label, group }) }
  rows.push(Row { label: "Departures", group: none })
  rows
}

// One year group in one grade's rooms.
view Room(forecast: Forecast, group: Size, room: Size) {
  live seats: Int = forecast.lines[room].capacity
  live pupils = forecast.pupils(group, room)
  live seated = min(@pupils, @seats)
  live enrolled_seated = min(forecast.staying(group, room), @seats)

  // The bar stands for the seats, or for the pupils if there are more of those.
  live whole = max(1, max(@pupils, @seats))

  <div class="room" class.over={@pupils > @seats} class.full={@pupils == @seats}>
    <span class="size"><b>"{@pupils}"</b>" of {@seats}"</span>
    <div class="bar" aria-hidden="true">
      <i class="staying" style.width="{100 * @enrolled_seated / @whole}%"></i>
      <i class="new" style.width="{100 * @seated / @whole - 100 * @enrolled_seated / @whole}%"></i>
      if @pupils > @seats { <i class="excess"></i> }
    </div>
    <small>{spare_text(@seats - @pupils)}</small>
  </div>
}

fn spare_text(spare: Int) -> Text {
  if spare < 0 { "{-spare} over" } else if spare == 0 { "Full" } else { "{spare} spare" }
}
