// The accepted places as a spreadsheet, for whoever runs the draw. It has just what visitors see.
import csv
import error
import time
import server/backend { Request }
import server/http
import server/sheets
import server/verbs { Verbs }
import ../share/years { year_text }
import ./doubt { PublicGrade }
import ./places { Directory, PublicSchool }
import ./state { database }

pub fn add_download(edit router: backend.Router) {
  router.read("GET /places.csv", (_: http.Anyone, request: Request) => {
    database.read(
      request,
      db => sheets.download("places.csv", spreadsheet(places.directory_of(db))),
    )
  })

  router.read("GET /years/:year/places.csv", (_: http.Anyone, year: Int, request: Request) => {
    database.read(request, db => {
      record = error.found(db.closed_years.get(year))
      file = spreadsheet(Directory { schools: record.schools })
      sheets.download("places-{year_text(year).replace("–", "-")}.csv", file)
    })
  })
}

fn spreadsheet(directory: Directory) -> csv.Writer {
  var file = csv.Writer.for_people(',', [:words, :words, :words])
  file.write_row(["School", "Neighborhood", "Grade", "Places", "Accepted (UTC)", "In doubt"])
  for row in rows(directory) { file.write_row(row) }
  file
}

// One row for each grade of each school that visitors see, and no others.
fn rows(directory: Directory) -> List<List<Text>> {
  claim result.size == directory.schools.sum(school => school.places.size)
  claim every school in directory.schools {
    every line in school.places {
      any row in result { is_row_for(row, school, line) }
    }
  }

  claim every row in result {
    any school in directory.schools {
      any line in school.places { is_row_for(row, school, line) }
    }
  }

  var found = List<List<Text>>()
  by_name = directory.schools.sorted_by(it => it.name[..])
  for done, school in by_name {
    invariant found.size == by_name[..done].sum(it => it.places.size)
    invariant every i in 0..done {
      every line in by_name[i].places {
        any row in found { is_row_for(row, by_name[i], line) }
      }
    }

    invariant every row in found {
      any listed in directory.schools {
        any line in listed.places { is_row_for(row, listed, line) }
      }
    }

    found.append(school_rows(school))
  }

  found
}

fn school_rows(school: PublicSchool) -> List<List<Text>> {
  claim result.size == school.places.size
  claim every i, line in school.places { is_row_for(result[i], school, line) }

  accepted = "{time.date(school.accepted_at)}"
  school.places.map(line => [
    school.name,
    school.neighborhood,
    line.grade.label,
    "{line.places}",
    accepted,
    "{line.in_doubt}",
  ])
}

spec fn is_row_for(row: [Text], school: PublicSchool, line: PublicGrade) -> Bool {
  row is [name, neighborhood, grade, places, _, in_doubt]
    and name == school.name
    and neighborhood == school.neighborhood
    and grade == line.grade.label
    and parsed_int(places) == line.places
    and parsed_int(in_doubt) == line.in_doubt
}
