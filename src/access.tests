import server/access_test { Customer }
import server/scenarios { anonymous }
import server/two_worlds
import ./account { signed_in }
import ./agency { Agency }
import ./main { play }
import ./model/correction { Scope }
import ./people { invited }
import ./labels
import ./corrections
import ./entries

// The agency shares one book, so this checks that visitors are kept out, and that each role is
// refused every route but those listed for it below. It finds each export by itself.
test "each route is only for the roles that may use it" with scenarios {
  set_time_limit(5m)
  access_test.run(play, set_up_users, [:shared("/*")])
}

// This plays a scene twice, changing only a secret, and fails if any route then sends an outsider
// something different.
test "only a lead can tell what a member's email address is" with scenarios {
  set_time_limit(5m)
  two_worlds.run(play, worlds => {
    (lead, (bo, _)) = (signed_in("lead"), invited("bo", :reviewer))
    _ = worlds.secretly_either(
      owner: lead,
      outsiders: [bo, anonymous()],
      () => lead.post_call(Server.people.invite("Ann", "ann@example.com", :translator)),
      () => lead.post_call(Server.people.invite("Ann", "amy@example.com", :translator)),
    )
  })
}

const for_visitors = "/_calls/account/sign_in /_calls/reset/* /_calls/session /_calls/sign_out"

const for_translators = """
  {for_visitors} /_calls/account/* /_calls/labels/list /_calls/entries/one /_calls/book/*
  /_calls/disputes/* /glossary.csv
  """

const for_reviewers = "{for_translators} /_calls/labels/add /_calls/corrections/*"

// This is called for each of two groups of users, on one server.
fn set_up_users(name: Str) -> Customer {
  (lead, translator) = (signed_in("lead"), invited(name).0)
  (reviewer, _) = invited("reviewer-{name}", :reviewer)
  (leaver, leaver_id) = invited("left-{name}", :lead)
  lead.send(Server.people.set_disabled(leaver_id, true))
  scope = Scope {
    client_id: reviewer.send(Server.labels.add(:client, name)),
    language_id: reviewer.send(Server.labels.add(:language, name)),
  }

  team = Agency { lead, ann: reviewer, bo: reviewer, scope }
  team.log(reviewer, "old {name}", "new {name}")
  team.log(reviewer, "new {name}", "old {name}")
  reviewer.send(Server.corrections.withdraw(team.logged(reviewer, "typo", name)))
  _ = reviewer.send(Server.entries.one(scope, "old {name}"))
  team.rule("new {name}")
  Customer {
    people: [copy reviewer, copy translator],
    staff: [lead],
    staff_only: ["/_calls/people/*", "/_calls/rulings/*", "/_calls/sample/*"],
    refused: [
      (leaver, "/_calls/* except {for_visitors}"),
      (translator, "/_calls/* except {for_translators}"),
      (reviewer, "/_calls/* except {for_reviewers}"),
    ],
  }
}
