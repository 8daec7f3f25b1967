// Scenes in which a lead rules by meaning.
import test_tabs { css }
import server/scenarios { kill, start }
import ../share/answer { Meaning }
import ./agency { Agency, recommended, split, split_answers }
import ./book { Search }
import ./capitals { csv_rows, findings, waiting }
import ./check_screen { checking }
import ./corrections { Proposal }
import ./disputes
import ./main { play }
import ./model/effect { Effect }
import ./model/examples { answers_of }
import ./model/ruling { Stance }

with scenarios, test_tabs

const both = "Account for “user account” or Konto for “bank account”"

fn effect_of(team: Agency, replaced: Str, replacement: Str, source_term: Str) -> Effect? {
  typed = Proposal { replaced, replacement, source_term }
  team.ann.send(Server.corrections.preview(team.scope, typed))?.effect
}

fn search(team: Agency, words: Str) -> List<Text?> {
  team.bo.send(Server.book.search(Search { words })).entries.map(recommended)
}

// Of the corrections that came after the ruling.
fn later_stances(team: Agency, wording: Str) -> List<Stance> {
  team.entry(wording).corrections.filter_map(it => it.stance).filter(it => it is not :earlier)
}

test "a circle is settled with both of its words kept, each for its meaning" {
  play(() => {
    team = split()
    kill()
    start([])
    expect waiting(team).is_empty() and team.bo.send(Server.disputes.rivalries()).is_empty()
    tab = checking(team, "Ihr Konto")
    expect tab.texts(css("[role=status].alert"))
      == ["0 wordings to change, 0 waiting for a ruling, and 1 that depends on the meaning."]
    expect tab.texts(css(".findings p")) == ["Konto depends on the meaning: {both}"]
    expect tab.texts(css(".proof mark")) == ["Konto"] and tab.count(css(".proof .to-decide")) == 1
    expect team.bo.get("/glossary.csv").body.lines()[0].ends_with("Wording,Advice,Use,Meaning")
    expect csv_rows(team) == [
      "Konto,replace,Account,user account",
      "Konto,keep,Konto,bank account",
      "Account,keep,Account,user account",
      "Account,replace,Konto,bank account",
    ]
  })
}

test "swapping the choices is a challenge unless it's for the right meaning" {
  play(() => {
    team = split()
    expect effect_of(team, "Konto", "Account", "User Account") == :follows_ruling
    team.log_for(team.ann, "Konto", "Account", "User Account")
    for term in ["bank account", "account", ""] {
      expect effect_of(team, "Konto", "Account", term) == :challenges(answers_of(split_answers))
      team.log_for(team.ann, "Konto", "Account", term)
    }

    expect waiting(team) == [(some(split_answers), 3)]
    team.lead.send(team.deciding("Konto", "Konto for  bank account, Account for user account"))
    expect later_stances(team, "Konto")
      == [:support, :answered_challenge, :answered_challenge, :answered_challenge]
    expect team.entry("Konto").decisions.map(it => it.verb) == [:ruled, :upheld]
    expect waiting(team).is_empty()
  })
}

test "a wording that leads in for one meaning gets only that meaning's answer" {
  play(() => {
    team = split()
    team.log_for(team.ann, "Zugang", "Konto", "user account")
    team.log(team.ann, "Profil", "Konto")
    expect later_stances(team, "Konto") == [:challenge, :outside]
    expect findings(team, "Konto, Zugang, Profil") == [
      "Zugang → Account for “user account”",
      "Profil → {both}",
      "Konto depends on the meaning: {both}",
    ]
  })
}

test "a ruling can be changed to meanings and back, and keeps each decision" {
  play(() => {
    team = Agency()
    team.log(team.ann, "Sie", "du")
    team.log(team.bo, "du", "Sie")
    team.rule("du")
    expect findings(team, "sie") == ["Sie → du"]

    team.lead.send(team.deciding("du", "du for you, Sie for she or they"))
    answers = "du for “you” or Sie for “she or they”"
    expect findings(team, "sie") == ["Sie depends on the meaning: {answers}"]
    expect search(team, "they") == [some("du for you, Sie for she or they")]

    team.rule("du")
    expect findings(team, "sie") == ["Sie → du"]
    expect search(team, "they").is_empty()
    tab = team.bo.open_tab("/")
    tab.click("Use du")
    expect tab.texts(css("#history .wording")) == ["du", answers, "du"]
    expect team.entry("du").decisions.map(it => it.verb) == [:ruled, :changed, :changed]
  })
}

test "a wording that was chosen for no meaning gets every answer" {
  play(() => {
    team = Agency()
    team.log(team.ann, "mail", "e-mail")
    team.log(team.ann, "e-mail", "courriel")
    team.log(team.bo, "courriel", "mail")
    team.lead.send(team.deciding("mail", "courriel for Québec, e-mail for France"))
    expect findings(team, "mail") == ["mail → courriel for “Québec” or e-mail for “France”"]

    team.log(team.ann, "mail", "courriel")
    team.log(team.ann, "courriel", "mél")
    team.log(team.ann, "Courrier", "mail")
    expect later_stances(team, "mail") == [:outside, :challenge, :challenge]
  })
}

test "a meaning's name has up to 120 characters, and can't run as a formula in the CSV" {
  play(() => {
    (team, longest) = (split(), "é".repeat(120))
    team.lead.send(team.deciding("Konto", "Account for {longest}, Konto for =A1"))
    expect csv_rows(team)[..2]
      == ["Konto,replace,Account,{longest}", `"Acme","English","Konto","keep","Konto","'=A1"`]
    expect Meaning.of(each("", " ", "{longest}e")) is none
  })
}

test "the book, an entry and the waiting list give each chosen wording with its meaning" {
  play(() => {
    team = split()
    team.log_for(team.ann, "Zugang", "Konto", "user account")
    team.log(team.ann, "Profil", "Konto")
    team.log(team.ann, "Bank", "Kasse")
    team.log(team.bo, "Konto", "Kasse")
    advice: List<Text> = ["Instead of Profil", "Instead of Zugang, only Account for “user account”"]
    tab = team.bo.open_tab("/?search=zugang")
    expect tab.texts(css(".entry h2")) == ["Use {both}"] and tab.texts(css(".advice")) == advice

    tab.click("Use {both}")
    expect tab.texts(css("h1")) == ["Use {both}"] and tab.texts(css(".advice")) == advice
    expect tab.texts(css(".caption:has(.wording)"))
      == ["Konto for “bank account”", "Account for “user account”"]
    expect tab.texts(css("#earlier .aside")) == ["For “user account”", "For “bank account”"]

    tab.visit("/circles")
    expect tab.texts(css(".circle h2")) == ["Use {both}"]

    tab.visit("/")
    tab.click("Use Kasse")
    expect tab.texts(css("#corrections .badge"))
      == ["Challenges the ruling for “Account” for “user account” and “Konto” for “bank account”"]
  })
}
