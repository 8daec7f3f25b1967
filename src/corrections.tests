import tasks
import server/scenarios
import ../share/spelling { Spelling, is_nearest }
import ./agency { Agency }
import ./main { play }
import ./model/examples { correction_at }
import ./people { invited }

fn book_of(corrections: List<Correction>) -> Chapter {
  Chapter { scope: examples.scope, corrections, rulings: [] }
}

test "a wording takes the book's spelling, unless the spelling is the point" {
  book = book_of([correction_at(1, "log in", "l’accès")])
  typed = Proposal { replaced: " L'accès", replacement: "Log  In" }
  expect spelled(typed, book) == ("l’accès", "log in")
  expect spelled(Proposal { ..typed, keeps_spelling: true }, book) == ("L'accès", "Log In")
  expect spelled(Proposal { replaced: "log in", replacement: "Log In" }, book)
    == ("log in", "Log In")
}

test "a straight apostrophe doesn't change which side of a dispute about capitals is meant" {
  book = book_of([correction_at(1, "l’Internet", "l’internet")])
  expect spelled(Proposal { replaced: "le net", replacement: "l'internet" }, book).1 == "l’internet"
}

test "a straight apostrophe doesn't hide a circle about capitals" {
  book = book_of([correction_at(1, "l’Internet", "l’internet")])
  expect spelled(Proposal { replaced: "l'internet", replacement: "l'Internet" }, book)
    == ("l’internet", "l’Internet")
}

test "capitals take the book's ß or accents, unless that's the point or a guess" {
  book = examples.chapter_of("schließen>σύνδεση πότε>ποτέ Maße>Masse")
  expect spelled(Proposal { replaced: "ΣΥΝΔΕΣΗ", replacement: "SCHLIESSEN" }, book)
    == ("σύνδεση", "schließen")
  expect spelled(Proposal { replaced: "SCHLIESSEN", replacement: "schließen" }, book)
    == ("SCHLIESSEN", "schließen")
  expect spelled(Proposal { replaced: "ΠΟΤΕ", replacement: "MASSE" }, book) == ("ΠΟΤΕ", "Masse")
}

test "a wording is logged in the book's nearest spelling" (
  typed: Spelling,
  first: Spelling,
  more: List<Spelling>,
) {
  known = [first] + more
  book = book_of(known.map(it => correction_at(1, it.written(), "le net")))
  logged = spelled(Proposal { replaced: "le web", replacement: typed.written() }, book)
  expect is_nearest(Text(logged.1), typed, known)
}

test "a correction of spelling is undone, whatever else is typed differently" (one: Spelling) {
  flipped = Spelling { ..one, has_inner_capital: not one.has_inner_capital }
  curled = Spelling { ..one, is_curly: not one.is_curly }
  both = Spelling { ..flipped, is_curly: curled.is_curly }
  (other, typed) = each((flipped, curled), (curled, flipped))
  book = book_of([correction_at(1, one.written(), other.written())])
  expect spelled(Proposal { replaced: both.written(), replacement: typed.written() }, book)
    == (other.written(), one.written())
}

test "respelling never takes away what a correction changes" (
  from: Spelling,
  to: Spelling,
  known: List<Spelling>,
) {
  if from == to { return }
  book = book_of(known.map(it => correction_at(1, it.written(), "le net")))
  (replaced, replacement) =
    spelled(Proposal { replaced: from.written(), replacement: to.written() }, book)
  if from.is_curly != to.is_curly {
    expect (replaced.contains("’"), replacement.contains("’")) == (from.is_curly, to.is_curly)
  }

  if from.has_inner_capital != to.has_inner_capital {
    expect (replaced.contains("I"), replacement.contains("I"))
      == (from.has_inner_capital, to.has_inner_capital)
  }

  expect replaced != replacement
}

test "a correction has to change something, for a client and a language that exist" with scenarios {
  play(() => {
    team = Agency()
    expect team.log(team.ann, "log in", " log  in") fails e
      and e.message == "That's the same as the wording that it replaces."
    expect Wording.of("\u{a0}\u{200b}") is none
    expect team.log(team.ann, "log in", "\u{a0}\u{ad}") fails e
      and e.message == "Enter a wording of up to 120 characters."

    swapped = Scope { client_id: team.scope.language_id, language_id: team.scope.client_id }
    expect Agency { ..team, scope: swapped }.log(team.ann, "log in", "sign in") fails e
      and e.message == "The book has no such client."
  })
}

test "a translator can't log a correction" with scenarios {
  play(() => {
    expect Agency().log(invited("tom").0, "log in", "sign in") fails e
      and e.message == "Only a reviewer can log a correction."
  })
}

test "only its reviewer or a lead can withdraw a correction" with scenarios {
  play(() => {
    team = Agency()
    for allowed in [copy team.ann, copy team.lead] {
      withdrawal = Server.corrections.withdraw(team.logged(team.ann, "log in", "sign in"))
      expect team.bo.send(withdrawal) fails e and e.kind is :forbidden
      allowed.send(withdrawal)
      expect allowed.send(withdrawal) fails e
        and e.message == "That correction has already been withdrawn."
    }
  })
}

test "a preview has the book's spelling and the effect, and saves nothing" with scenarios {
  play(() => {
    team = Agency()
    team.log(team.ann, "log in", "sign in")
    typed = Proposal { replaced: "Sign in", replacement: "Log in" }
    expect team.bo.send(Server.corrections.preview(team.scope, typed)) == Preview {
      replaced: "sign in",
      replacement: "log in",
      is_respelled: true,
      effect: :closes_circle(["log in", "sign in"]),
    }

    expect team.bo.send(Server.corrections.my_latest()).is_empty()
  })
}

test "two reviewers who undo each other at the same moment make one circle" with scenarios {
  play(() => {
    team = Agency()
    _ = simulate(only: [], () => tasks.map_index(2, i => {
      if i == 0 {
        team.logged(team.ann, "cart", "Basket")
      } else {
        team.logged(team.bo, "basket", "cart")
      }
    }))

    found = team.entry("cart").summary
    expect found.status is :unsettled and found.wordings.size == 2
  })
}
