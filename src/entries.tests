import server/scenarios { anonymous }
import ./agency { Agency }
import ./corrections
import ./main { play }

with scenarios

test "corrections form a circle only within the same client and language" {
  play(() => {
    team = Agency()
    team.log(team.ann, "log in", "sign in")
    for elsewhere in [team.with_client("Zenith"), team.with_language("British English")] {
      elsewhere.log(team.bo, "sign in", "log in")
      expect elsewhere.answer("sign in") == "log in"
    }

    expect team.answer("log in") == "sign in"
    team.log(team.bo, "Sign in", "Log in")
    expect team.answer("log in") is none and team.answer("sign in") is none
  })
}

test "the marks of direction that come with pasted text don't hide a circle" {
  play(() => {
    team = Agency()
    team.log(team.ann, "log in", "sign in")
    team.log(team.bo, "\u{202a}sign in\u{202c}", "\u{2066}log in\u{2069}")
    expect team.answer("log in") is none
    expect team.with_client("Acme\u{202c}") fails e and e.message == "The book already has Acme."
  })
}

test "a reviewer who withdraws their correction dissolves the circle" {
  play(() => {
    team = Agency()
    team.log(team.ann, "log in", "sign in")
    undoing = team.logged(team.bo, "sign in", "log in")
    seen_by_bo = team.bo.send(Server.entries.one(team.scope, "log in")) else never
    expect seen_by_bo.corrections.map(it => it.may_withdraw) == [false, true]
    team.bo.send(Server.corrections.withdraw(undoing))
    expect team.answer("log in") == "sign in"
  })
}

test "a visitor can't read an entry" {
  play(() => {
    team = Agency()
    team.log(team.ann, "log in", "sign in")
    expect anonymous().send(Server.entries.one(team.scope, "log in")) fails e
      and e.kind is :signed_out
  })
}
