import tasks
import server/scenarios { kill, start }
import ./agency { Agency, in_a_circle }
import ./corrections
import ./entries
import ./main { play }
import ./model/examples { written }
import ./model/ruling { Stance }
import ./people { invited }

with scenarios

fn stances(team: Agency) -> List<Stance> {
  team.entry("log in").corrections.filter_map(it => it.stance)
}

test "a ruling stands through a challenge and a restart, until a lead changes it" {
  play(() => {
    team = in_a_circle()
    team.rule("sign in")
    kill()
    start([])
    team.log(team.bo, "sign in", "log on")
    expect team.answer("log in") == "sign in" and stances(team) == [:earlier, :earlier, :challenge]

    team.rule("sign in")
    expect stances(team) == [:earlier, :earlier, :answered_challenge]

    team.lead.send(team.deciding("log in", "log on"))
    expect team.answer("sign in") == "log on" and stances(team) == [:earlier, :earlier, :earlier]
    expect team.entry("log on").decisions.map(it => it.verb) == [:ruled, :upheld, :changed]
  })
}

test "nobody but a lead can make or change a ruling, even if they once were one" {
  play(() => {
    (team, (max, max_id)) = (in_a_circle(), invited("max", :lead))
    if each(false, true) { max.send(team.deciding("log in", "sign in")) }
    team.lead.send(Server.people.set_role(max_id, each(:reviewer, :translator)))
    expect (max.send(Server.entries.one(team.scope, "log in")) else never).choices.is_empty()
    expect max.send(team.deciding("log in", "log in")) fails e
      and e.message == "Only a lead can make or change a ruling."
  })
}

test "a lead can only choose one of a circle's wordings" {
  play(() => {
    team = in_a_circle()
    team.log(team.ann, "log in", "log on")
    team.log(team.ann, "cart", "basket")
    for call in [team.deciding("log in", "log on"), team.deciding("basket", "basket")] {
      expect team.lead.send(call) fails e
        and e.message == "Choose one of the wordings that are in dispute."
    }
  })
}

test "a lead doesn't rule on a dispute that has changed since they saw it" {
  play(() => {
    team = in_a_circle()
    stale = team.deciding("log in", "log in")
    match each("logged", "withdrawn", "ruled") {
      "logged" => team.log(team.ann, "log in", "sign in")
      "withdrawn" =>
        team.ann.send(Server.corrections.withdraw(team.entry("log in").corrections[0].id))
      else => team.rule("sign in")
    }

    expect team.lead.send(stale) fails e and e.message == has_changed
  })
}

test "a lead doesn't take up a proposal that has been corrected since they saw it" {
  play(() => {
    team = in_a_circle()
    team.rule("sign in")
    team.log(team.bo, "sign in", "log on")
    stale = team.deciding("log in", "log on")
    team.log(team.ann, "log on", "enter")
    expect team.lead.send(stale) fails e and e.message == has_changed
  })
}

test "a lead doesn't overrule a correction that put a proposal in for a meaning, unless they saw it" {
  play(() => {
    team = in_a_circle()
    team.rule("sign in")
    team.log(team.bo, "sign in", "log on")
    answers = "sign in for web, log on for terminal"
    stale = team.deciding("log in", answers)
    team.log_for(team.ann, "enter", "log on", "web")
    expect team.lead.send(stale) fails e and e.message == has_changed
    expect team.entry("log in").objections.map(it => it.replaced) == ["enter"]
    team.lead.send(team.deciding("log in", answers))
  })
}

test "a challenge can be withdrawn until it's answered, but the earlier disagreement can't" {
  play(() => {
    team = in_a_circle()
    team.rule("sign in")
    team.bo.send(Server.corrections.withdraw(team.logged(team.bo, "sign in", "log in")))
    expect team.entry("log in").summary.status is :ruled
    team.log(team.bo, "sign in", "log in")
    team.rule("sign in")
    for kept in team.entry("log in").corrections {
      expect not kept.may_withdraw
      expect team.lead.send(Server.corrections.withdraw(kept.id)) fails e
        and e.message == "A ruling rests on this correction, so it stays in the book."
    }
  })
}

test "of two leads who rule at once, one is refused" {
  play(() => {
    team = in_a_circle()
    (leads, wordings) = ([copy team.lead, invited("max", :lead).0], ["log in", "sign in"])
    decisions = wordings.map(chosen => team.deciding("log in", chosen))
    replies = simulate(only: [], () => tasks.map_index(2, i => leads[i].post_call(decisions[i])))
    winner = replies.find_where(reply => reply.status() == 200) else never
    expect replies[1 - winner].contains(has_changed)
    expect team.entry("log in").decisions.map(it => written(it.answers)) == [wordings[winner]]
  })
}

test "if a lead rules as a reviewer withdraws, the ruling has its whole circle or is refused" {
  play(() => {
    team = in_a_circle()
    callers = [copy team.lead, copy team.ann]
    racing = [
      team.deciding("log in", "log in"),
      Server.corrections.withdraw(team.entry("log in").corrections[0].id),
    ]
    replies = simulate(only: [], () => tasks.map_index(2, i => callers[i].post_call(racing[i])))
    found = team.entry("log in")
    if replies[0].status() == 200 {
      expect replies[1].contains("A ruling rests on this correction")
      expect found.summary.status is :ruled and found.corrections.size == 2
    } else {
      expect replies[0].contains(has_changed) and replies[1].status() == 200
      expect found.summary.status is :agreed and found.corrections.size == 1
    }
  })
}

test "a ruling is saved once, even if the server crashes or its disk fails" {
  play(() => {
    team = in_a_circle()
    (same_call, decision) =
      (team.lead.with_header("idempotency-key", "first"), team.deciding("log in", "sign in"))
    _ = simulate(() => same_call.post_call(decision))
    same_call.send(decision)
    expect team.entry("log in").decisions.map(it => written(it.answers)) == ["sign in"]
  })
}

test "a ruling by meaning needs two to six different names, and more than one of the choices" {
  play(() => {
    team = in_a_circle()
    six = "log in for 1, sign in for 2, log in for 3, log in for 4, log in for 5, log in for 6"
    for (answers, message) in [
      ("log in for map", "Give one answer, or name two to six meanings."),
      ("{six}, log in for 7", "Give one answer, or name two to six meanings."),
      ("log in for l'eau, sign in for L’Eau ", "Another meaning has that name."),
      ("log in for map, sign in", "Enter a name of up to 120 characters."),
      ("log in for map, sign in for \u{ad}", "Enter a name of up to 120 characters."),
      (
        "log in for map, log in for ticket",
        "Every meaning has the same wording, so give it as one answer.",
      ),
      ("log in for map, enter for ticket", "Choose one of the wordings that are in dispute."),
    ] {
      expect team.lead.send(team.deciding("log in", answers)) fails e and e.message == message
    }

    seen = Seen.of(team.entry("log in").dispute)
    expect team.lead.send(Server.rulings.decide(seen, [], "")) fails e and e.kind is :invalid
    expect team.answer("log in") is none
    team.lead.send(team.deciding("log in", six))
    expect team.answer("log in") == six
  })
}
