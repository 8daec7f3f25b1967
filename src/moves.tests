// Scenes in which a correction is moved to another client or language.
import calls { ExportCall }
import tasks
import server/scenarios { TestClient, kill, start, wait }
import ./agency { Agency, in_a_circle }
import ./book
import ./corrections { Proposal }
import ./disputes
import ./labels
import ./main { play }
import ./model/examples { answers_of }
import ./people { invited }

with scenarios

// The CSV's rows, which have all that the book advises.
fn advice_rows(team: Agency) -> List<Text> {
  team.lead.get("/glossary.csv").body.lines()[1..].map(it => Text(it)).sorted()
}

fn undoings(team: Agency) -> List<(Text, Text, Int)> {
  team.lead.send(Server.disputes.rivalries()).map(it => (it.reviewer, it.colleague, it.times))
}

fn expect_refused(team: Agency, person: TestClient, call: ExportCall<()>, message: Str) {
  before = advice_rows(team)
  expect person.send(call) fails e and e.message == message
  expect advice_rows(team) == before
}

test "a moved correction counts only in its new place, and keeps all that it says" {
  play(() => {
    acme = Agency()
    birke = acme.with_client("Birke")
    _ = acme.ann.send(Server.corrections.log(acme.scope, Proposal {
      replaced: "Handy",
      replacement: "Smartphone",
      source_term: "phone",
      reason: "House style.",
    }))

    logged = acme.entry("Handy").corrections[0]
    wait(24h)
    acme.ann.send(acme.moving("Handy", birke))
    if each(false, true) {
      kill()
      start([])
    }

    expect acme.bo.send(Server.book.terms(acme.scope)).is_empty()
    terms = acme.bo.send(Server.book.terms(birke.scope))
    expect terms.first_where(it => it.wording == "Handy")?.advice
      == :replace(answers_of("Smartphone"))
    expect advice_rows(acme) == [
      "Birke,English,Handy,replace,Smartphone,",
      "Birke,English,Smartphone,keep,Smartphone,",
    ]

    [moved] = birke.entry("Handy").corrections else never
    expect (moved.reviewer, moved.source_term, moved.reason, moved.at)
      == ("ann", "phone", "House style.", logged.at)
    move = moved.last_move else never
    expect (move.mover, move.origin) == ("ann", "Acme · English") and move.at >= logged.at + 24h
  })
}

test "a move can close a circle or end one, and who undid whom goes by when each was logged" {
  play(() => {
    acme = Agency()
    birke = acme.with_client("Birke")
    acme.log(acme.ann, "einloggen", "anmelden")
    birke.log(acme.bo, "anmelden", "einloggen")
    acme.ann.send(acme.moving("einloggen", birke))
    expect advice_rows(acme) == [
      "Birke,English,anmelden,wait for a ruling,,",
      "Birke,English,einloggen,wait for a ruling,,",
    ]

    expect acme.lead.send(Server.disputes.waiting()).size == 1
    expect undoings(acme) == [("bo", "ann", 1)]

    french = birke.with_language("French")
    acme.lead.send(birke.moving("anmelden", french))
    expect acme.lead.send(Server.disputes.waiting()).is_empty() and undoings(acme).is_empty()
    expect birke.answer("einloggen") == "anmelden" and french.answer("anmelden") == "einloggen"
    [moved] = french.entry("anmelden").corrections else never
    expect moved.reviewer == "bo" and moved.last_move?.mover == "Lead reviewer"
    expect acme.bo.send(Server.corrections.my_latest()).map(it => it.place) == ["Birke · French"]
  })
}

test "a moved correction takes the book's spelling, unless that's declined" {
  play(() => {
    acme = Agency()
    birke = acme.with_client("Birke")
    birke.log(acme.bo, "einloggen", "anmelden")
    acme.log(acme.ann, "Anmelden", "Einloggen")
    keeps_spelling = each(false, true)
    acme.ann.send(acme.moving("Anmelden", birke, keeps_spelling: keeps_spelling))
    saved =
      acme.ann.send(Server.corrections.my_latest()).map(it => "{it.replaced} → {it.replacement}")
    expect saved == [if keeps_spelling { "Anmelden → Einloggen" } else { "anmelden → einloggen" }]
    expect acme.ann.send(Server.disputes.waiting_count()) == if keeps_spelling { 0 } else { 1 }
  })
}

test "a move is refused unless it's one's own to move, and between two places that are in use" {
  play(() => {
    acme = Agency()
    (birke, french) = (acme.with_client("Birke"), acme.with_language("French"))
    acme.log(acme.ann, "Handy", "Smartphone")
    (to_birke, to_french) = (acme.moving("Handy", birke), acme.moving("Handy", french))
    for stranger in [invited("tom").0, copy acme.bo] {
      expect_refused(
        acme,
        stranger,
        to_birke,
        "Only the reviewer who logged a correction, or a lead, can move it.",
      )
    }

    expect_refused(acme, acme.ann, acme.moving("Handy", acme), "It's already under Acme · English.")
    for (name, id, call) in [
      ("Birke", birke.scope.client_id, to_birke),
      ("French", french.scope.language_id, to_french),
      ("Acme", acme.scope.client_id, to_birke),
      ("English", acme.scope.language_id, to_french),
    ] {
      acme.lead.send(Server.labels.set_archived(id, true))
      expect_refused(acme, acme.lead, call, "{name} has been archived.")
      acme.lead.send(Server.labels.set_archived(id, false))
    }

    expect acme.entry("Handy").corrections.map(it => it.last_move) == [none]
  })
}

test "nobody moves or withdraws a correction that has been moved or withdrawn since they saw it" {
  play(() => {
    acme = Agency()
    (birke, french) = (acme.with_client("Birke"), acme.with_language("French"))
    id = acme.logged(acme.ann, "Handy", "Smartphone")
    stale = each(acme.moving("Handy", birke), Server.corrections.withdraw(id))
    has_moved = "That correction has been moved since you saw it. It's now under"
    acme.lead.send(acme.moving("Handy", french))
    expect_refused(acme, acme.ann, stale, "{has_moved} Acme · French.")
    acme.lead.send(french.moving("Handy", acme))
    expect_refused(acme, acme.ann, stale, "{has_moved} Acme · English.")
    acme.lead.send(
      Server.corrections.withdraw(id, acme.entry("Handy").corrections[0].last_move?.id)
    )
    expect_refused(acme, acme.ann, stale, "That correction has already been withdrawn.")
  })
}

// ## Beside a ruling

test "not even a lead can move the disagreement from beneath a ruling" {
  play(() => {
    acme = in_a_circle()
    birke = acme.with_client("Birke")
    acme.rule("sign in")
    expect_refused(
      acme,
      acme.lead,
      acme.moving("log in", birke),
      "A ruling rests on this correction, so it stays where it is.",
    )
  })
}

test "an old correction that's moved in against a ruling is a challenge, and can be moved out" {
  play(() => {
    acme = in_a_circle()
    birke = acme.with_client("Birke")
    birke.log(acme.bo, "enter", "log in")
    birke.log(acme.bo, "sign in", "log on")
    acme.rule("sign in")
    for replaced in ["enter", "sign in"] { acme.bo.send(birke.moving(replaced, acme)) }
    found = acme.entry("log in")
    expect found.corrections.filter_map(it => it.stance)
      == [:earlier, :earlier, :challenge, :challenge]
    expect acme.answer("log in") == "sign in" and acme.bo.send(Server.disputes.waiting_count()) == 1

    challenge = found.corrections[3]
    acme.bo.send(Server.corrections.move(challenge.id, challenge.last_move?.id, birke.scope, false))
    expect acme.entry("log in").summary.challenge_count == 1
  })
}

test "a lead doesn't rule on a dispute whose correction has been away and come back respelled" {
  play(() => {
    acme = in_a_circle()
    birke = acme.with_client("Birke")
    acme.log(acme.ann, "enter", "log in")
    birke.log(acme.ann, "type", "Enter")
    stale = acme.deciding("log in", "log in")
    acme.ann.send(acme.moving("enter", birke))
    acme.ann.send(birke.moving("Enter", acme))
    expect_refused(
      acme,
      acme.lead,
      stale,
      "This dispute has changed since you saw it. Have another look before you rule.",
    )
  })
}

// ## Races and faults

test "of two people who move a correction at once, one is refused" {
  play(() => {
    acme = Agency()
    (people, places) =
      ([copy acme.ann, copy acme.lead], [acme.with_client("Birke"), acme.with_language("French")])
    acme.log(acme.ann, "Handy", "Smartphone")
    moves = places.map(place => acme.moving("Handy", place))
    replies = simulate(only: [], () => tasks.map_index(2, i => people[i].post_call(moves[i])))
    winner = replies.find_where(reply => reply.status() == 200) else never
    expect replies[1 - winner].contains("has been moved since you saw it")
    expect places[winner].answer("Handy") == "Smartphone" and advice_rows(acme).size == 2
  })
}

test "if a lead rules as a reviewer moves, the ruling has its whole circle or is refused" {
  play(() => {
    acme = in_a_circle()
    people = [copy acme.lead, copy acme.ann]
    racing = [acme.deciding("log in", "log in"), acme.moving("log in", acme.with_client("Birke"))]
    replies = simulate(only: [], () => tasks.map_index(2, i => people[i].post_call(racing[i])))
    found = acme.entry("log in")
    if replies[0].status() == 200 {
      expect replies[1].contains("A ruling rests on this correction")
      expect found.summary.status is :ruled and found.corrections.size == 2
    } else {
      expect replies[0].contains("This dispute has changed") and replies[1].status() == 200
      expect found.summary.status is :agreed and found.corrections.size == 1
    }
  })
}

test "a correction is in just one place, even if the server crashes or its disk fails as it moves" {
  play(() => {
    acme = Agency()
    birke = acme.with_client("Birke")
    acme.log(acme.ann, "Handy", "Smartphone")
    (same_call, move) =
      (acme.ann.with_header("idempotency-key", "first"), acme.moving("Handy", birke))
    _ = simulate(() => same_call.post_call(move))
    expect acme.ann.send(Server.corrections.my_latest()).size == 1
    same_call.send(move)
    expect acme.ann.send(Server.corrections.my_latest()).map(it => it.place) == ["Birke · English"]
  })
}
