// The cast that most scenes start with.
import calls { ExportCall, Seen }
import server/scenarios { TestClient }
import ./account { signed_in }
import ./corrections { Proposal }
import ./entries { Detail }
import ./labels
import ./model/correction { Scope }
import ./model/examples { answers_of, written }
import ./people { invited }
import ./rulings
import ./sample
import ./summary { Summary }

// Ann and Bo are reviewers, and `scope` is Acme in English.
pub data Agency { lead: TestClient, ann: TestClient, bo: TestClient, scope: Scope }

pub fn Agency.new() -> Agency {
  lead = signed_in("lead")
  scope = Scope {
    client_id: lead.send(Server.labels.add(:client, "Acme")),
    language_id: lead.send(Server.labels.add(:language, "English")),
  }

  Agency { lead, ann: invited("ann", :reviewer).0, bo: invited("bo", :reviewer).0, scope }
}

pub fn Agency.with_client(self, name: Str) -> Agency {
  client_id = @lead.send(Server.labels.add(:client, name))
  Agency { ..self, scope: Scope { ..@scope, client_id } }
}

pub fn Agency.with_language(self, name: Str) -> Agency {
  language_id = @lead.send(Server.labels.add(:language, name))
  Agency { ..self, scope: Scope { ..@scope, language_id } }
}

pub fn Agency.log(self, reviewer: TestClient, replaced: Str, replacement: Str) {
  _ = @logged(reviewer, replaced, replacement)
}

pub fn Agency.log_for(
  self,
  reviewer: TestClient,
  replaced: Str,
  replacement: Str,
  source_term: Str,
) {
  _ = reviewer.send(Server.corrections.log(@scope, Proposal { replaced, replacement, source_term }))
}

// Returns the new correction's id.
pub fn Agency.logged(self, reviewer: TestClient, replaced: Str, replacement: Str) -> Text {
  reviewer.send(Server.corrections.log(@scope, Proposal { replaced, replacement }))
}

// The call that moves the first correction of this wording to another's client and language.
pub fn Agency.moving(
  self,
  replaced: Str,
  to: Agency,
  keeps_spelling: Bool = false,
) -> ExportCall<()> {
  seen = @entry(replaced).corrections.first_where(it => it.replaced == replaced)
    else panic("it wasn't replaced")
  Server.corrections.move(seen.id, seen.last_move?.id, to.scope, keeps_spelling)
}

// The entry as the lead sees it.
pub fn Agency.entry(self, wording: Str) -> Detail {
  @lead.send(Server.entries.one(@scope, wording)) else panic("there's no such entry")
}

pub fn Agency.answer(self, wording: Str) -> Text? { recommended(@entry(wording).summary) }

pub fn recommended(entry: Summary) -> Text? {
  if entry.answers.is_empty() { none } else { written(entry.answers) }
}

// The call that decides on a wording's entry as it is now. `chosen` can have meanings, as in
// "a for map, b for ticket".
pub fn Agency.deciding(self, wording: Str, chosen: Str) -> ExportCall<()> {
  Server.rulings.decide(Seen.of(@entry(wording).dispute), answers_of(chosen), "")
}

// The call that rules on a wording without a circle, as the book is now.
pub fn Agency.ruling_on(self, wording: Str, chosen: Str) -> ExportCall<()> {
  opening = @lead.send(Server.entries.opening(@scope, wording)) else panic("it can't be ruled on")
  Server.rulings.decide(Seen.of(opening.dispute), answers_of(chosen), "")
}

pub fn Agency.rule(self, chosen: Str) { @lead.send(@deciding(chosen, chosen)) }

// Ann has replaced "log in" with "sign in", and Bo has put it back.
pub fn in_a_circle() -> Agency {
  team = Agency()
  team.log(team.ann, "log in", "sign in")
  team.log(team.bo, "sign in", "log in")
  team
}

pub const split_answers = "Account for user account, Konto for bank account"

// Ann and Bo have each put in one word for their own meaning, and the lead has ruled for both.
pub fn split() -> Agency {
  team = Agency()
  team.log_for(team.ann, "Konto", "Account", "user account")
  team.log_for(team.bo, "Account", "Konto", "bank account")
  team.lead.send(team.deciding("Konto", split_answers))
  team
}

pub fn lead_with_sample() -> TestClient {
  lead = signed_in("lead")
  lead.send(Server.sample.load())
  lead
}
