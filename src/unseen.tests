// Scenes in which a wording has a character that shows nothing.
import test_tabs
import server/scenarios
import ./agency { Agency }
import ./capitals { choose, csv_rows, findings, log_as_typed, waiting }
import ./main { play }
import ./model/advice
import ./model/entry
import ./model/examples { answers_of, chapter_of, ruling_at }

with scenarios, test_tabs

test "a ruled-out wording with an unseen character at its end is still ruled out" {
  play(() => {
    team = Agency()
    choose(team, "sign in", "log in")
    disguised = "log in{each("\u{e0020}", "\u{3164}", "\u{200d}", "\u{fe0f}")}"
    expect findings(team, disguised) == ["log in → sign in"]
    log_as_typed(team, "enter", disguised)
    expect waiting(team) == [(some("sign in"), 1)]
    expect csv_rows(team)
      == ["log in,replace,sign in,", "sign in,keep,sign in,", "enter,replace,sign in,"]
  })
}

test "so is one that an earlier release saved like that" {
  disguised = "login{each("\u{e0020}", "\u{3164}", "\u{200d}", "\u{fe0f}")}"
  chapter = chapter_of("login>signin signin>login enter>{disguised}", rulings: [
    ruling_at(1, ["login", "signin"], "signin"),
  ])

  expect entry.find(chapter, "login")?.challenge_count == 1
  terms = advice.terms(chapter)
  expect terms.map(it => it.wording) == ["login", "signin", disguised, "enter"]
  expect terms.all(it => it.advice.answers() == answers_of("signin"))
}

test "a joiner still makes another wording in Persian" {
  play(() => {
    team = Agency()
    (joined, apart) = ("میخواهم", "می\u{200c}خواهم")
    team.log(team.ann, joined, apart)
    expect findings(team, joined) == ["{joined} → {apart}"]
    expect findings(team, apart) == ["{apart} is right"]
  })
}
