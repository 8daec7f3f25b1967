// Scenes on an entry's screen, where leads rule and reviewers withdraw.
import test_tabs { css }
import server/scenarios { becomes_true, wait }
import ./agency { in_a_circle }
import ./main { play }
import ./people { invited }

with scenarios, test_tabs

test "a lead rules, and the answer has the earlier disagreement beneath it" {
  play(() => {
    team = in_a_circle()
    team.log(team.ann, "log in", "sign in")
    tab = team.lead.open_tab("/")
    tab.click("log in or sign in?")
    expect tab.texts(css(".choice small")) == ["Put in once, by bo", "Put in 2 times, by ann"]
    tab.click("Make the ruling")
    expect tab.count(css(".field-error")) == 1 and team.answer("log in") is none

    tab.click("sign in")
    tab.type("Why (optional)", "It's on their button.")
    tab.set_network(each(:ok, :lost_reply(1)))
    tab.click("Make the ruling")
    wait(45s)
    expect tab.texts(css("h1")) == ["Use sign in"]
    expect tab.texts(css(".verdict > *"))
      == ["It's on their button.", "Ruled by Lead reviewer on Mar 1, 2027"]
    expect tab.texts(css("#earlier .change"))
      == ["log in → sign in", "sign in → log in", "log in → sign in"]
  })
}

test "a lead upholds a ruling against a challenge, and later changes it" {
  play(() => {
    team = in_a_circle()
    team.rule("sign in")
    team.log(team.bo, "sign in", "log on")
    team.log(team.ann, "log in", "sign in")
    team.log(team.ann, "enter", "sign in")
    tab = team.lead.open_tab("/")
    tab.click("Use sign in")
    expect tab.texts(css("#challenges .row > *")) == ["sign in → log on", "Waiting for a lead"]
    expect tab.texts(css("#support .change")) == ["log in → sign in"]
    expect tab.texts(css("#related .change")) == ["enter → sign in"]

    tab.click("sign in")
    tab.click("Uphold the ruling")
    expect tab.texts(css("#challenges .row > *")) == ["sign in → log on", "Ruling upheld"]

    tab.click("log on")
    tab.click("Change the ruling")
    expect tab.texts(css("h1")) == ["Use log on"]
    expect tab.texts(css(".verdict")) == ["Changed by Lead reviewer on Mar 1, 2027"]
    expect tab.texts(css("#history .wording")) == ["log on", "sign in", "sign in"]
  })
}

test "a challenge is shown as one under its replacement's entry too" {
  play(() => {
    team = in_a_circle()
    team.rule("sign in")
    team.log(team.ann, "type", "enter")
    team.log(team.bo, "sign in", "enter")
    tab = team.bo.open_tab("/")
    tab.click("Use enter")
    expect tab.texts(css("#corrections .row > *"))
      == ["type → enter", "sign in → enter", "Challenges the ruling for “sign in”"]
  })
}

test "a lead is shown the corrections of a proposal before they take it up" {
  play(() => {
    team = in_a_circle()
    team.rule("sign in")
    team.log(team.bo, "sign in", "log on")
    team.log(team.ann, "log on", "enter")
    tab = team.lead.open_tab("/")
    tab.click("Use sign in")
    expect tab.texts(css("#objections .change")) == ["log on → enter"]

    tab.click("log on")
    tab.click("Change the ruling")
    expect tab.texts(css("#earlier .change")).last() == "log on → enter"
    expect tab.count(css("#objections")) == 0
  })
}

test "a ruling that's overtaken by a new correction is refused, and can be made again" {
  play(() => {
    team = in_a_circle()
    tab = team.lead.open_tab("/")
    tab.click("log in or sign in?")
    tab.click("log in")
    tab.set_network(:late_request(2s))
    tab.click("Make the ruling")
    team.log(team.ann, "log in", "sign in")
    expect becomes_true(10s, () => tab.has_text(css("body"), "This dispute has changed"))
    expect team.answer("log in") is none

    tab.set_network(:ok)
    wait(10s)
    tab.click("Make the ruling")
    expect team.answer("log in") == "log in"
  })
}

test "a reviewer can only withdraw their own correction, and a translator can only read" {
  play(() => {
    team = in_a_circle()
    (toms, bos) = (invited("tom").0.open_tab("/"), team.bo.open_tab("/"))
    toms.click("log in or sign in?")
    bos.click("log in or sign in?")
    expect toms.count(css("main button")) == 0 and bos.count(css("main button")) == 1
    bos.click("Withdraw sign in → log in")
    bos.click("Withdraw it")
    expect becomes_true(15s, () => toms.texts(css("h1")) == ["Use sign in"])
  })
}

test "an entry opens whatever characters its wording has" {
  play(() => {
    team = in_a_circle()
    team.log(team.ann, "FAQ", "Q&A/50% + #1? تم")
    tab = team.bo.open_tab("/")
    tab.click("Use Q&A/50% + #1? تم")
    expect tab.texts(css("#corrections .change")) == ["FAQ → Q&A/50% + #1? تم"]
  })
}

test "the drawing goes round in the order of the corrections, and says who made each" {
  play(() => {
    team = in_a_circle()
    team.log(team.bo, "sign in", "log on")
    team.log(team.lead, "log on", "log in")
    team.log(team.ann, "log in", "sign in")
    team.log(team.ann, "log in", "enter")
    tab = team.bo.open_tab("/")
    tab.click("log in or sign in or log on?")
    expect tab.texts(css(".drawing .wording")) == ["log in", "sign in", "log on"]
    expect tab.texts(css(".drawing small")) == ["ann ×2", "bo", "Lead reviewer"]
    expect tab.count(css(".drawing .arrow")) == 4 and tab.count(css(".drawing .chosen")) == 0

    // Three arrows are arcs of the ring. Only Bo's way back cuts across it.
    expect tab.count(css(`.arrow[d*="A"]`)) == 3

    team.rule("sign in")
    expect becomes_true(15s, () => tab.texts(css(".drawing del")) == ["log in", "log on"])
  })
}
