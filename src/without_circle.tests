// Scenes in which a lead rules on a wording that's in no circle.
import calls { Seen }
import tasks
import test_tabs { css }
import server/scenarios { becomes_true }
import ./agency { Agency }
import ./capitals { csv_rows, findings, waiting }
import ./corrections { Proposal }
import ./entries
import ./main { play }
import ./model/examples { answers_of }
import ./people { invited }
import ./rulings { Dispute }

with scenarios, test_tabs

const has_changed = "This dispute has changed since you saw it. Have another look before you rule."
const not_a_choice = "Choose one of the wordings that are in dispute."

fn in_a_chain() -> Agency {
  team = Agency()
  team.log_for(team.ann, "Plan", "Karte", "map")
  team.log_for(team.bo, "Karte", "Ticket", "ticket")
  team
}

fn in_a_fork() -> Agency {
  team = Agency()
  team.log(team.ann, "Handy", "Mobiltelefon")
  team.log(team.bo, "Handy", "Smartphone")
  team
}

test "a lead breaks a chain by meaning, and a challenge doesn't change the advice" {
  play(() => {
    (team, answers) = (in_a_chain(), "Karte for map, Ticket for ticket")
    expect waiting(team).is_empty() and findings(team, "Plan") == ["Plan → Ticket"]
    team.lead.send(team.ruling_on("Karte", answers))
    advice: List<Text> = [
      "Plan → Karte for “map”",
      "Karte depends on the meaning: Karte for “map” or Ticket for “ticket”",
      "Ticket is right for “ticket”",
    ]
    expect findings(team, "Plan, Karte, Ticket") == advice
    expect csv_rows(team) == [
      "Karte,keep,Karte,map",
      "Karte,replace,Ticket,ticket",
      "Ticket,keep,Ticket,ticket",
      "Plan,replace,Karte,map",
    ]

    team.log(team.ann, "Ticket", "Karte")
    expect waiting(team) == [(some(answers), 1)]
    expect findings(team, "Plan, Karte, Ticket") == advice
  })
}

test "a lead picks one branch of a fork, and both of its corrections stay" {
  play(() => {
    team = in_a_fork()
    expect waiting(team).is_empty()
    team.lead.send(team.ruling_on("Handy", "Smartphone"))
    expect findings(team, "Handy, Mobiltelefon")
      == ["Handy → Smartphone", "Mobiltelefon → Smartphone"]
    found = team.entry("Handy")
    expect found.summary.wordings == ["Handy", "Smartphone"] and found.corrections.size == 2
    for kept in found.corrections {
      expect team.lead.send(Server.corrections.withdraw(kept.id)) fails e
        and e.message == "A ruling rests on this correction, so it stays in the book."
    }
  })
}

test "a lead doesn't rule on a wording whose dispute has changed since they saw it" {
  play(() => {
    team = in_a_fork()
    stale = team.ruling_on("Handy", "Smartphone")
    (replaced, replacement) = each(
      ("Smartphone", "Telefon"),
      ("SMARTPHONE", "Telefon"),
      ("Telefon", "Smartphone"),
      ("handy", "Telefon"),
      ("Smartphone", "Handy"),
    )
    _ = team.ann.send(Server.corrections.log(team.scope, Proposal {
      replaced,
      replacement,
      keeps_spelling: true,
    }))

    expect team.lead.send(stale) fails e and e.message == has_changed
  })
}

test "a ruling without a circle is refused, and saves nothing, unless it keeps to every rule" {
  play(() => {
    team = in_a_chain()
    before = csv_rows(team)
    seven = List.filled_by(6, n => "Karte for {n}, ").join("") + "Ticket for ticket"
    for answers in [
      "Karte for map",
      seven,
      "Karte for map, Ticket for Map",
      "Karte for map, Ticket for \u{ad}",
      "Karte for map, Karte for ticket",
      "Plan",
    ] {
      expect team.lead.send(team.ruling_on("Karte", answers)) fails e and e.kind is :invalid
    }

    expect team.ann.send(team.ruling_on("Karte", "Karte")) fails e and e.kind is :forbidden
    expect team.lead.send(Server.entries.opening(team.scope, "Ticket")) is none
    expect team.lead.send(team.deciding("Ticket", "Ticket")) fails e and e.message == not_a_choice
    made_up = Dispute { ..team.entry("Ticket").dispute, arrival_ids: [] }
    expect team.lead.send(Server.rulings.decide(Seen.of(made_up), answers_of("Ticket"), "")) fails e
      and e.message == has_changed
    expect csv_rows(team) == before and team.entry("Karte").decisions.is_empty()

    team.log(team.ann, "Ticket", "Billett")
    team.log(team.bo, "Billett", "Ticket")
    expect team.lead.send(team.ruling_on("Karte", "Ticket")) fails e and e.message == not_a_choice
    expect team.entry("Karte").open_to_ruling == ["Plan", "Karte"]
  })
}

test "of two leads who rule at once on wordings that share a choice, one is refused" {
  play(() => {
    team = in_a_chain()
    leads = [copy team.lead, invited("max", :lead).0]
    racing = [team.ruling_on("Plan", "Karte"), team.ruling_on("Karte", "Ticket")]
    replies = simulate(only: [], () => tasks.map_index(2, i => leads[i].post_call(racing[i])))
    winner = replies.find_where(reply => reply.status() == 200) else never
    expect replies[1 - winner].contains(has_changed)
    expect team.answer("Plan") == ["Karte", "Ticket"][winner]
  })
}

// ## Through the page

test "a lead starts from an entry that lists the correction, and ends on the ruling's" {
  play(() => {
    team = in_a_chain()
    team.log(team.ann, "Ticket", "Fahrschein")
    tab = team.lead.open_tab("/")
    tab.click("Use Fahrschein")
    expect tab.texts(css("#open-to-ruling a"))
      == ["Rule on “Plan”", "Rule on “Karte”", "Rule on “Ticket”"]
    tab.click("Rule on “Karte”")
    expect tab.texts(css(".choice .wording")) == ["Karte", "Ticket"]
    expect tab.texts(css("#corrections .change"))
      == ["Plan → Karte", "Karte → Ticket", "Ticket → Fahrschein"]

    tab.click("By meaning")
    tab.type("Wording 1", "Karte")
    tab.type("Wording 2", "Ticket")
    tab.type("Meaning 1", "")
    tab.press("escape")
    tab.click("Make the ruling")
    expect tab.count(css(".field-error")) == 1 and team.answer("Karte") == "Fahrschein"

    tab.type("Meaning 1", "map")
    tab.click("Make the ruling")
    expect tab.texts(css("h1")) == ["Use Karte for “map” or Ticket for “ticket”"]
    expect tab.texts(css(".advice")) == ["Instead of Plan, only Karte for “map”"]
    expect tab.texts(css("#open-to-ruling a")) == ["Rule on “Plan”"]
  })
}

test "a lead keeps a wording that was replaced, and nobody else is offered that" {
  play(() => {
    team = in_a_fork()
    anns = team.ann.open_tab("/")
    anns.click("Use Smartphone")
    expect anns.count(css("#open-to-ruling")) == 0

    tab = team.lead.open_tab("/")
    tab.click("Use Smartphone")
    tab.click("Rule on “Handy”")
    expect tab.texts(css(".choice small"))
      == ["Nobody has put it in", "Put in once, by ann", "Put in once, by bo"]
    anns.visit(tab.address())
    expect anns.is_visible("Only a lead can make or change a ruling.")

    // The page gets this correction, but the lead may not have noticed it.
    tab.click("Handy")
    team.log(team.ann, "Smartphone", "Telefon")
    expect becomes_true(15s, () => tab.count(css("#corrections .change")) == 3)
    tab.click("Make the ruling")
    expect team.entry("Handy").decisions.is_empty()

    tab.click("Make the ruling")
    expect tab.texts(css("h1")) == ["Use Handy"] and tab.count(css(".advice")) == 0
    expect findings(team, "Handy, Mobiltelefon") == ["Mobiltelefon → Handy", "Handy is right"]
  })
}
