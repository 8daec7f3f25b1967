// The book's advice as a spreadsheet, to import into a translation tool.
import csv
import server/backend
import server/http { Request, SignedIn }
import server/sheets
import server/verbs { Verbs }
import ./access
import ./model/advice { Term }
import ./model/entry
import ./state { database, State }

pub fn add_download(edit router: backend.Router) {
  router.read("GET /glossary.csv", (_: SignedIn<Text>, request: Request) => {
    database.read(request, db => sheets.download("glossary.csv", sheet_of(db)))
  })
}

fn sheet_of(db: State) -> csv.Writer {
  var sheet = csv.Writer.for_people(',', [:words, :words, :words, :words, :words])
  sheet.write_row(["Client", "Language", "Wording", "Advice", "Use"])
  for chapter in access.chapters(db) {
    client = db.label_name(chapter.scope.client_id)
    language = db.label_name(chapter.scope.language_id)
    for term in advice.terms(entry.all(chapter)) {
      for (verdict, answer) in verdicts(term) {
        sheet.write_row([client, language, term.wording, verdict, answer])
      }
    }
  }

  sheet
}

// A wording that has several answers gets a row for each.
fn verdicts(term: Term) -> List<(Text, Text)> {
  match term.advice {
    :keep => [("keep", term.wording)]
    :replace(answers) => answers.map(answer => (Text("replace"), answer))
    :wait => [("wait for a ruling", "")]
  }
}
