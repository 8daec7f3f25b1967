// The book's advice as a spreadsheet.
import csv
import server/backend
import server/http { Request, SignedIn }
import server/sheets
import server/verbs { Verbs }
import ../share/answer { Answer }
import ./access
import ./model/advice { Term }
import ./model/chapter { Chapter }
import ./state { database, State }

pub fn add_download(edit router: backend.Router) {
  router.read("GET /glossary.csv", (_: SignedIn<Text>, request: Request) => {
    database.read(request, db => sheets.download("glossary.csv", sheet_of(db)))
  })
}

fn sheet_of(db: State) -> csv.Writer {
  var sheet = csv.Writer.for_people(',', [:words, :words, :words, :words, :words, :words])
  sheet.write_row(["Client", "Language", "Wording", "Advice", "Use", "Meaning"])
  for chapter in access.chapters(db) {
    client = db.label_name(chapter.scope.client_id)
    language = db.label_name(chapter.scope.language_id)
    for row in rows_for(chapter) {
      answer = row.answer else Answer { wording: "" }
      sheet.write_row([
        client,
        language,
        row.wording,
        row.verdict,
        answer.wording,
        answer.meaning else "",
      ])
    }
  }

  sheet
}

// A row's last four columns.
data Row { wording: Text, verdict: Text, answer: Answer? = none }

fn rows_for(chapter: Chapter) -> List<Row> {
  // The column "Use" never has a wording that's in an unsettled circle, or that was ruled out.
  // One that was chosen by meaning has that meaning beside it.
  claim every row in result {
    if row.answer is some(answer) { chapter.may_recommend(answer) }
  }

  claim every wording: Text {
    if chapter.is_circling(wording) {
      say_only(result, wording, [Row { wording, verdict: "wait for a ruling" }])
    }
  }

  claim if chapter.has_separate_rulings() {
    every ruling in chapter.rulings {
      every wording in ruling.wordings {
        answers = advice.ruled_advice(chapter, ruling, wording).answers()
        say_only(result, wording, answers.map(answer => Row {
          wording,
          verdict: if wording == answer.wording { "keep" } else { "replace" },
          answer,
        }))
      }
    }
  }

  terms = advice.terms(chapter)
  rows = terms.flat_map(rows_of)
  prove every row in rows {
    any term in terms { rows_of(term).has(row) }
  }

  prove every term in terms {
    every row in rows_of(term) { rows.has(row) }
  }

  rows
}

// A wording that has several answers gets a row for each.
fn rows_of(term: Term) -> List<Row> {
  claim every row in result {
    row.wording == term.wording
      and if row.answer is some(answer) { term.advice.answers().has(answer) }
  }

  wording = term.wording
  if term.advice is :wait { return [Row { wording, verdict: "wait for a ruling" }] }
  term.advice.answers().map(answer => Row {
    wording,
    verdict: if answer.wording == wording { "keep" } else { "replace" },
    answer,
  })
}

// The rows are there, and no other says anything else about the wording.
spec fn say_only(rows: [Row], wording: Text, expected: [Row]) -> Bool {
  (every row in expected { rows.has(row) }) and every row in rows {
    if row.wording == wording { expected.has(row) }
  }
}
