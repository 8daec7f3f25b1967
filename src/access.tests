import server/access_test { Customer }
import server/scenarios { Reply, anonymous, checkpoint }
import server/two_worlds { Worlds }
import ./account { mailed_code, signed_in }
import ./agency { Agency, in_a_circle }
import ./main { play }
import ./model/correction { Scope }
import ./people { invited }
import ./book
import ./labels
import ./reset
import ./corrections
import ./entries
import ./sample

// The agency shares one book, so this checks that visitors are kept out, and that each role is
// refused every route but those listed for it below. It finds each export by itself.
test "each route is only for the roles that may use it" with scenarios {
  set_time_limit(5m)
  access_test.run(play, set_up_users, [:shared("/*")])
}

// This plays a scene twice, changing only a secret, and fails if any route then sends an outsider
// something different.
test "only a lead can tell what a member's email address is" with scenarios {
  set_time_limit(5m)
  has_accepted = each(false, true)

  // Outsiders try the passwords that the scene has used, and the right one is meant to sign in.
  allowed: List<Str> = if has_accepted { ["POST /_calls/account/sign_in"] } else { [] }
  two_worlds.run(play, worlds => hide_an_address(edit worlds, has_accepted), except: allowed)
}

fn hide_an_address(edit worlds: Worlds, has_accepted: Bool) {
  team = in_a_circle()
  outsiders = [copy team.bo, invited("tom").0, anonymous()]
  _ = worlds.secretly_either(
    owner: team.lead,
    outsiders: outsiders,
    () => invite_max(team, "cy", has_accepted),
    () => invite_max(team, "di", has_accepted),
  )

  // The test can't find good arguments for these by itself.
  for outsider in outsiders {
    _ = outsider.post_call(Server.entries.one(team.scope, "log in"))
    _ = outsider.post_call(Server.entries.opening(team.scope, "log in"))
    _ = outsider.post_call(Server.book.terms(team.scope))
    _ = outsider.post_call(Server.corrections.suggest(team.scope, "in"))
    _ = outsider.post_call(Server.corrections.meanings(team.scope, "log in", ""))
    _ = outsider.post_call(Server.sample.load())
  }
}

// If Max accepts, he undoes Bo and then rules, so the book has cause to say who he is.
fn invite_max(team: Agency, mailbox: Str, has_accepted: Bool) -> Reply {
  since = checkpoint()
  reply = team.lead.post_call(Server.people.invite("Max", "{mailbox}@example.com", :lead))
  if has_accepted {
    anonymous().send(Server.reset.set_password(mailed_code(mailbox, since), "a-password"))
    max = signed_in(mailbox)
    team.log(max, "log in", "sign in")
    max.send(team.deciding("log in", "sign in"))
  }

  reply
}

const for_visitors = "/_calls/account/sign_in /_calls/reset/* /_calls/session /_calls/sign_out"

const for_translators = """
  {for_visitors} /_calls/account/* /_calls/labels/list /_calls/entries/one /_calls/book/*
  /_calls/disputes/* /glossary.csv
  """

const for_reviewers = "{for_translators} /_calls/labels/add /_calls/corrections/*"

// This is called for each of two groups of users, on one server.
fn set_up_users(name: Str) -> Customer {
  (lead, translator) = (signed_in("lead"), invited(name).0)
  (reviewer, _) = invited("reviewer-{name}", :reviewer)
  (leaver, leaver_id) = invited("left-{name}", :lead)
  lead.send(Server.people.set_disabled(leaver_id, true))
  scope = Scope {
    client_id: reviewer.send(Server.labels.add(:client, name)),
    language_id: reviewer.send(Server.labels.add(:language, name)),
  }

  team = Agency { lead, ann: reviewer, bo: reviewer, scope }
  team.log(reviewer, "old {name}", "new {name}")
  team.log(reviewer, "new {name}", "old {name}")
  reviewer.send(Server.corrections.withdraw(team.logged(reviewer, "typo", name)))
  elsewhere = team.with_client("not {name}")
  misfiled = team.logged(reviewer, "here", "there")
  reviewer.send(team.moving("here", elsewhere))
  reviewer.send(elsewhere.moving("here", team))
  reviewer.send(
    Server.corrections.withdraw(misfiled, team.entry("here").corrections[0].last_move?.id)
  )
  _ = reviewer.send(Server.entries.one(scope, "old {name}"))
  team.rule("new {name}")
  team.log(reviewer, "chain", name)
  lead.send(team.ruling_on("chain", "chain"))
  lead.send(team.deciding("new {name}", "old {name} for then, new {name} for now"))
  Customer {
    people: [copy reviewer, copy translator],
    staff: [lead],
    staff_only: [
      "/_calls/people/*", "/_calls/rulings/*", "/_calls/entries/opening", "/_calls/sample/*",
    ],
    refused: [
      (leaver, "/_calls/* except {for_visitors}"),
      (translator, "/_calls/* except {for_translators}"),
      (reviewer, "/_calls/* except {for_reviewers}"),
    ],
  }
}
