// The accepted places as a spreadsheet, for whoever runs the draw. It has just what visitors see.
import csv
import time
import server/backend { Request }
import server/http
import server/sheets
import server/verbs { Verbs }
import ./places { Directory }
import ./state { database }

pub fn add_download(edit router: backend.Router) {
  router.read("GET /places.csv", (_: http.Anyone, request: Request) => {
    database.read(
      request,
      db => sheets.download("places.csv", spreadsheet(places.directory_of(db))),
    )
  })
}

fn spreadsheet(directory: Directory) -> csv.Writer {
  var file = csv.Writer.for_people(',', [:words, :words, :words])
  file.write_row(["School", "Neighborhood", "Grade", "Places", "Accepted (UTC)"])
  for school in directory.schools.sorted_by(it => it.name[..]) {
    accepted = "{time.date(school.accepted_at)}"
    for line in school.places {
      file.write_row([
        school.name,
        school.neighborhood,
        line.grade.label,
        "{line.places}",
        accepted,
      ])
    }
  }

  file
}
