// A school's places in each grade, which line up with the other schools' on a wide screen.
import ../../share/grades { Grade }
import ../../src/doubt { PublicGrade }

// Every strip in a list has a column for each grade from the list's first to its last.
pub type Span { first: Int, last: Int }

pub fn Span.new(strips: [[PublicGrade]]) -> Span {
  Span {
    first: strips.filter_map(lines => lines.first().map(line => Int(line.grade))).min() else 0,
    last: strips.filter_map(lines => lines.last().map(line => Int(line.grade))).max() else 0,
  }
}

pub view GradeStrip(lines: [PublicGrade], chosen: Grade?, span: Span) {
  live start = lines.first().map(line => Int(line.grade)) else span.first

  <dl
    class="grade-strip"
    style.--grades={span.last - span.first + 1}
    style.--start={@start - span.first + 1}
  >
    for line in lines {
      <div class.none={line.places == 0} class.chosen={line.grade == chosen}>
        <dt title={line.grade.label}>{line.grade.short}</dt>
        <dd>"{line.places}"</dd>
        if line.in_doubt > 0 { <dd class="in-doubt">"{line.in_doubt} in doubt"</dd> }
      </div>
    }
  </dl>
}
