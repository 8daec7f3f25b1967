// Scenes in which reviewers and translators spell a disputed wording in other ways.
import test_tabs { css }
import server/scenarios
import ./agency { Agency, in_a_circle, recommended }
import ./book { Search }
import ./check_screen { checking }
import ./corrections { Proposal }
import ./disputes
import ./main { play }
import ./model/examples { answers_of }

with scenarios, test_tabs

fn ruled() -> Agency {
  team = in_a_circle()
  team.rule("sign in")
  team
}

pub fn log_as_typed(team: Agency, replaced: Str, replacement: Str) {
  proposal = Proposal { replaced, replacement, keeps_spelling: true }
  _ = team.ann.send(Server.corrections.log(team.scope, proposal))
}

// What the draft check lists.
pub fn findings(team: Agency, draft: Str) -> List<Text> {
  checking(team, draft).texts(css(".findings p"))
}

// Each waiting entry's answer, and its number of open challenges.
pub fn waiting(team: Agency) -> List<(Text?, Int)> {
  team.lead.send(Server.disputes.waiting()).map(it => (recommended(it), it.challenge_count))
}

pub fn csv_rows(team: Agency) -> List<Text> {
  team.bo.get("/glossary.csv").body.lines()[1..].map(it => it.replace("Acme,English,", ""))
}

test "correcting the capitals of a ruled-out wording is a challenge" {
  play(() => {
    team = ruled()
    typed = Proposal { replaced: "Log In", replacement: "Log in" }
    expect team.ann.send(Server.corrections.preview(team.scope, typed))?.effect
      == :challenges(answers_of("sign in"))

    team.log(team.ann, "Log In", "Log in")
    expect waiting(team) == [(some("sign in"), 1)]
    expect team.bo.send(Server.book.search(Search {})).entries.map(it => recommended(it))
      == [some("sign in")]
    expect csv_rows(team) == [
      "log in,replace,sign in,",
      "sign in,keep,sign in,",
      "Log In,replace,sign in,",
      "Log in,replace,sign in,",
    ]
    expect findings(team, "Log in here") == ["Log in → sign in"]
  })
}

test "correcting the capitals of the chosen wording is a challenge, which a lead can take up" {
  play(() => {
    team = ruled()
    team.log(team.ann, "Sign in", "Sign In")
    expect waiting(team) == [(some("sign in"), 1)]
    expect findings(team, "Sign in here") == ["sign in is right"]
    expect findings(team, "Sign In here") == ["Sign In → sign in"]

    team.lead.send(team.deciding("sign in", "Sign In"))
    expect findings(team, "log in") == ["log in → Sign In"] and waiting(team).is_empty()
    expect findings(team, "Sign In here") == ["Sign In is right"]
  })
}

test "challenges that undo each other's capitals make no circle" {
  play(() => {
    team = ruled()
    team.log(team.ann, "Log In", "Log in")
    team.log(team.bo, "Log in", "Log In")
    expect waiting(team) == [(some("sign in"), 2)]
    expect findings(team, "Log in here") == ["Log in → sign in"]
  })
}

test "a reviewer who keeps their spelling still challenges the ruling" {
  play(() => {
    team = ruled()
    log_as_typed(team, "enter", "LOG IN")
    expect waiting(team) == [(some("sign in"), 1)]
    expect findings(team, "enter") == ["enter → sign in"]
  })
}

test "a lead can rule between two spellings of one wording" {
  play(() => {
    team = Agency()
    team.log(team.ann, "email", "Email")
    team.log(team.bo, "Email", "email")
    expect waiting(team) == [(none, 0)]

    team.rule("email")
    expect findings(team, "email") == ["email is right"]
    expect findings(team, "Email") == ["Email → email"]
  })
}

test "a ruling covers either shape of apostrophe, even in what was logged before it" {
  play(() => {
    team = Agency()
    log_as_typed(team, "accès", "l'entrée")
    log_as_typed(team, "l’entrée", "la porte")
    log_as_typed(team, "la porte", "l’entrée")
    team.rule("la porte")
    expect findings(team, "accès, l'entrée") == ["accès → la porte", "l'entrée → la porte"]
    expect waiting(team).is_empty()
  })
}

test "every spelling of a wording in a circle waits, and then gets the ruling's answer" {
  play(() => {
    team = Agency()
    team.log(team.ann, "logon", "Login")
    team.log(team.ann, "login", "Login")
    team.log(team.ann, "login", "sign-in")
    team.log(team.bo, "sign-in", "login")
    expect findings(team, "Login") == ["Login has no answer until a lead rules"]
    expect findings(team, "logon") == ["logon has no answer until a lead rules"]

    team.rule("sign-in")
    expect findings(team, "Login") == ["Login → sign-in"]
    expect findings(team, "logon") == ["logon → sign-in"] and waiting(team).is_empty()
  })
}

test "correcting the capitals of a wording in a circle doesn't get it recommended" {
  play(() => {
    team = in_a_circle()
    typed = Proposal { replaced: "Log In", replacement: "Log in" }
    expect team.ann.send(Server.corrections.preview(team.scope, typed))?.effect
      == :touches_circle(["log in", "sign in"])

    team.log(team.ann, "Log In", "Log in")
    expect team.bo.send(Server.book.search(Search {})).entries.map(it => recommended(it)) == [none]
    expect csv_rows(team)
      == ["log in", "sign in", "Log In", "Log in"].map(it => "{it},wait for a ruling,,")
  })
}

test "a lead is shown every spelling that a ruling would cover, even one in a second circle" {
  play(() => {
    team = in_a_circle()
    stale = team.deciding("log in", "sign in")
    log_as_typed(team, "Log in", "enter")
    expect team.lead.send(stale) fails e and e.message.starts_with("This dispute has changed")

    team.log(team.bo, "enter", "Log in")
    expect waiting(team) == [(none, 0), (none, 0)]
    tab = team.lead.open_tab("/")
    tab.click("log in or sign in?")
    expect tab.texts(css(".advice")) == ["None of these is recommended until a lead rules."]
    expect tab.texts(css("#corrections .change"))
      == ["log in → sign in", "sign in → log in", "Log in → enter", "enter → Log in"]

    tab.click("sign in")
    tab.click("Make the ruling")
    expect tab.texts(css(".advice")) == ["Instead of log in, Log in, enter"]
    expect tab.count(css("#earlier .change")) == 3 and waiting(team).is_empty()
  })
}

test "after a ruling between two spellings, a third doesn't pass for the chosen one" {
  play(() => {
    team = Agency()
    team.log(team.ann, "Email", "email")
    team.log(team.bo, "email", "Email")
    team.rule("Email")
    expect findings(team, "EMAIL") == ["email → Email"]
  })
}

// Each of these differs from the others only in capitals or the apostrophe.
const spellings: List<Text> = ["l'a", "L'a", "l'A", "L'A", "l’a", "L’a", "l’A", "L’A"]

type Pick = Int where 0 <= it < 8

test "whatever reviewers log, a draft can only have a disputed wording as a lead chose it" (
  one: Pick,
  other: Pick,
  later: List<(Pick, Pick)>,
) {
  set_time_limit(2m)
  play(() => {
    team = Agency()
    (rejected, chosen) = (spellings[one], if other == one { "le b" } else { spellings[other] })
    log_as_typed(team, rejected, chosen)
    log_as_typed(team, chosen, rejected)
    draft = spellings.join(", ")
    expect checking(team, draft).texts(css(".proof .to-wait")) == spellings

    team.rule(chosen)
    steps = later[..min(later.size, 3)].filter(it => it.0 != it.1)
    for (from, to) in steps { log_as_typed(team, spellings[from], spellings[to]) }
    tab = checking(team, draft)
    expect tab.texts(css(".proof .to-replace")) == spellings.filter(it => it != chosen)
    expect tab.texts(css(".proof .to-keep")) == spellings.filter(it => it == chosen)
    expect tab.texts(css(".findings ins")).all(answer => answer == chosen)
  })
}

// ## Capitals that lose something of the wording

// The lead has settled a circle of these two.
pub fn choose(team: Agency, chosen: Str, over: Str) {
  log_as_typed(team, over, chosen)
  log_as_typed(team, chosen, over)
  team.rule(chosen)
}

// All that a search, the draft check or the CSV tells anyone to use.
pub fn recommendations(team: Agency) -> List<Text> {
  found = team.bo.send(Server.book.search(Search {})).entries.flat_map(it => it.answers)
    + team.bo.send(Server.book.terms(team.scope)).flat_map(it => it.advice.answers())
  in_csv = csv_rows(team).map(row => Text(row.split(',').list()[2])).filter(it => it != "")
  Set.of(found.map(it => it.wording) + in_csv).keys().sorted()
}

test "a circle and a ruling cover SS for ß, and Greek capitals without their accents" {
  play(() => {
    team = Agency()
    (rejected, capitals, chosen) =
      each(("schließen", "SCHLIESSEN", "beenden"), ("σύνδεση", "ΣΥΝΔΕΣΗ", "είσοδος"))
    team.log(team.ann, rejected, chosen)
    team.log(team.bo, chosen, rejected)
    expect findings(team, "FENSTER {capitals}") == ["{rejected} has no answer until a lead rules"]
    team.rule(chosen)
    expect findings(team, "FENSTER {capitals}") == ["{rejected} → {chosen}"]

    keeps_spelling = each(false, true)
    typed = Proposal { replaced: "ZUMACHEN", replacement: capitals, keeps_spelling }
    expect team.ann.send(Server.corrections.preview(team.scope, typed))?.effect
      == :challenges(answers_of(chosen))
    _ = team.ann.send(Server.corrections.log(team.scope, typed))
    expect waiting(team) == [(some(chosen), 1)] and recommendations(team) == [chosen]
    expect checking(team, capitals).texts(css(".findings ins")) == [chosen]
  })
}

test "two wordings stay two, though they have the same capitals" {
  play(() => {
    team = Agency()
    (rejected, other, capitals, chosen) =
      each(("Maße", "Masse", "MASSE", "Abmessungen"), ("πότε", "ποτέ", "ΠΟΤΕ", "όταν"))
    choose(team, chosen, rejected)
    expect findings(team, other) == []

    // The capitals don't join them, even once the book has those.
    log_as_typed(team, "x", capitals)
    expect findings(team, other) == []
    team.log(team.ann, "y", other)
    expect findings(team, other) == ["{other} is right"] and waiting(team) == [(some(chosen), 1)]
  })
}

test "capitals that could be either wording are held to the one that's ruled out" {
  play(() => {
    team = Agency()
    team.log(team.ann, "Gewicht", "Masse")
    choose(team, "Abmessungen", "Maße")
    expect findings(team, "MASSE") == ["Maße → Abmessungen"]
    team.log(team.ann, "GRÖSSE", "MASSE")
    expect waiting(team) == [(some("Abmessungen"), 1)]
    expect findings(team, "Masse") == ["Masse is right"]
  })
}

test "where a lead chose ss over ß, SS is their choice" {
  play(() => {
    team = Agency()
    choose(team, "schliessen", "schließen")
    expect findings(team, "schließen") == ["schließen → schliessen"]
    typed = Proposal {
      replaced: "ZUMACHEN",
      replacement: "SCHLIESSEN",
      keeps_spelling: each(false, true),
    }

    _ = team.ann.send(Server.corrections.log(team.scope, typed))
    expect findings(team, "SCHLIESSEN") == ["schliessen is right"] and waiting(team).is_empty()
  })
}

test "a ruling that has both ß and SS doesn't take a correction of one for the other" {
  play(() => {
    team = Agency()
    team.log(team.ann, "MASSE", "Maße")
    team.lead.send(team.ruling_on("MASSE", "MASSE for weight, Maße for size"))
    expect findings(team, "Maße") == ["Maße is right for “size”"]
  })
}

// The last of each three is the capitals of both the others.
const lookalikes: List<Text> = ["Maße", "Masse", "MASSE", "πότε", "ποτέ", "ΠΟΤΕ", "x", "y"]

type Step = log(Pick, Pick, keeps_spelling: Bool) | circle(Pick, Pick) | rule(Pick, Pick)

fn take_step(team: Agency, step: Step) {
  match step {
    :log(from, to, keeps_spelling) if from != to => {
      typed = Proposal { replaced: lookalikes[from], replacement: lookalikes[to], keeps_spelling }
      _ = team.ann.send(Server.corrections.log(team.scope, typed))
    }
    :circle(one, other) | :rule(one, other) if one != other => {
      log_as_typed(team, lookalikes[one], lookalikes[other])
      log_as_typed(team, lookalikes[other], lookalikes[one])
      if step is :rule(_, _) and team.entry(lookalikes[one]).choices.has(lookalikes[one]) {
        team.rule(lookalikes[one])
      }
    }
    else => {}
  }
}

test "whatever is logged and ruled, capitals never get a disputed wording through" (
  steps: List<Step>,
) {
  set_time_limit(2m)
  play(() => {
    team = Agency()
    for step in steps[..min(steps.size, 6)] { take_step(team, step) }
    disputes =
      team.bo.send(Server.book.search(Search {})).entries.filter(it => it.status is not :agreed)
    chosen = disputes.flat_map(it => it.answers).map(it => it.wording)
    stopped = checking(team, lookalikes.join(", ")).texts(css(".proof :is(.to-replace, .to-wait)"))
    advised = recommendations(team)
    for (small, capitals) in [
      ("Maße", "MASSE"), ("Masse", "MASSE"), ("πότε", "ΠΟΤΕ"), ("ποτέ", "ΠΟΤΕ"),
    ] {
      for (disputed, other) in [(small, capitals), (capitals, small)] {
        dispute = disputes.first_where(it => it.wordings.has(disputed)) else continue
        if chosen.has(disputed) or chosen.has(other) { continue }
        expect not advised.has(other)
        spells_the_choice = other == "MASSE" and recommended(dispute) == "Masse"
        expect stopped.has(other) or spells_the_choice
      }
    }
  })
}
