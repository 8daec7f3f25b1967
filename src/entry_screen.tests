// Scenes on an entry's screen, where leads rule and reviewers withdraw.
import test_tabs { css }
import server/scenarios { becomes_true, wait }
import ./agency { Agency, in_a_circle, split, split_answers }
import ./main { play }
import ./people { invited }
import ./corrections

with scenarios, test_tabs

test "a lead rules, and the answer has the earlier disagreement beneath it" {
  play(() => {
    team = in_a_circle()
    team.log(team.ann, "log in", "sign in")
    tab = team.lead.open_tab("/")
    tab.click("log in or sign in?")
    expect tab.texts(css(".choice small")) == ["Put in once, by bo", "Put in 2 times, by ann"]
    tab.click("Make the ruling")
    expect tab.count(css(".field-error")) == 1 and team.answer("log in") is none

    tab.click("sign in")
    tab.type("Why (optional)", "It's on their button.")
    tab.set_network(each(:ok, :lost_reply(1)))
    tab.click("Make the ruling")
    wait(45s)
    expect tab.texts(css("h1")) == ["Use sign in"]
    expect tab.texts(css(".verdict > *"))
      == ["It's on their button.", "Ruled by Lead reviewer on Mar 1, 2027"]
    expect tab.texts(css("#earlier .change"))
      == ["log in → sign in", "sign in → log in", "log in → sign in"]
  })
}

test "a lead upholds a ruling against a challenge, and later changes it" {
  play(() => {
    team = in_a_circle()
    team.rule("sign in")
    team.log(team.bo, "sign in", "log on")
    team.log(team.ann, "log in", "sign in")
    team.log(team.ann, "enter", "sign in")
    tab = team.lead.open_tab("/")
    tab.click("Use sign in")
    expect tab.texts(css("#challenges .row > *")) == ["sign in → log on", "Waiting for a lead"]
    expect tab.texts(css("#support .change")) == ["log in → sign in"]
    expect tab.texts(css("#related .change")) == ["enter → sign in"]

    tab.click("sign in")
    tab.click("Uphold the ruling")
    expect tab.texts(css("#challenges .row > *")) == ["sign in → log on", "Ruling upheld"]

    tab.click("log on")
    tab.click("Change the ruling")
    expect tab.texts(css("h1")) == ["Use log on"]
    expect tab.texts(css(".verdict")) == ["Changed by Lead reviewer on Mar 1, 2027"]
    expect tab.texts(css("#history .wording")) == ["log on", "sign in", "sign in"]
  })
}

test "a challenge is shown as one under its replacement's entry too" {
  play(() => {
    team = in_a_circle()
    team.rule("sign in")
    team.log(team.ann, "type", "enter")
    team.log(team.bo, "sign in", "enter")
    tab = team.bo.open_tab("/")
    tab.click("Use enter")
    expect tab.texts(css("#corrections .row > *"))
      == ["type → enter", "sign in → enter", "Challenges the ruling for “sign in”"]
  })
}

test "a lead is shown the corrections of a proposal before they take it up" {
  play(() => {
    team = in_a_circle()
    team.rule("sign in")
    team.log(team.bo, "sign in", "log on")
    team.log(team.ann, "log on", "enter")
    tab = team.lead.open_tab("/")
    tab.click("Use sign in")
    expect tab.texts(css("#objections .change")) == ["log on → enter"]

    tab.click("log on")
    tab.click("Change the ruling")
    expect tab.texts(css("#earlier .change")).last() == "log on → enter"
    expect tab.count(css("#objections")) == 0
  })
}

test "a ruling that's overtaken by a new correction is refused, and can be made again" {
  play(() => {
    team = in_a_circle()
    tab = team.lead.open_tab("/")
    tab.click("log in or sign in?")
    tab.click("log in")
    tab.set_network(:late_request(2s))
    tab.click("Make the ruling")
    team.log(team.ann, "log in", "sign in")
    expect becomes_true(10s, () => tab.has_text(css("body"), "This dispute has changed"))
    expect team.answer("log in") is none

    tab.set_network(:ok)
    wait(10s)
    tab.click("Make the ruling")
    expect team.answer("log in") == "log in"
  })
}

test "a reviewer can only move or withdraw their own correction, and a translator can only read" {
  play(() => {
    team = in_a_circle()
    (toms, bos) = (invited("tom").0.open_tab("/"), team.bo.open_tab("/"))
    toms.click("log in or sign in?")
    bos.click("log in or sign in?")
    expect toms.count(css("main button")) == 0
    expect bos.texts(css("main button")) == ["Move", "Withdraw"]
    bos.click("Withdraw sign in → log in")
    bos.click("Withdraw it")
    expect becomes_true(15s, () => toms.texts(css("h1")) == ["Use sign in"])
  })
}

test "an entry opens whatever characters its wording has" {
  play(() => {
    team = in_a_circle()
    team.log(team.ann, "FAQ", "Q&A/50% + #1? تم")
    tab = team.bo.open_tab("/")
    tab.click("Use Q&A/50% + #1? تم")
    expect tab.texts(css("#corrections .change")) == ["FAQ → Q&A/50% + #1? تم"]
  })
}

test "a link to advice that's gone shows what became of it, and so does a tab that's left open" {
  play(() => {
    team = Agency()
    id = team.logged(team.ann, "Handy", "Smartphone")
    tab = team.bo.open_tab("/")
    tab.click("Use Smartphone")
    link = tab.address()
    heading = each("Use Handy", "Handy or Mobiltelefon?", "“Smartphone” isn't in the book")
    match heading {
      "Use Handy" => team.lead.send(team.ruling_on("Handy", "Handy"))
      "Handy or Mobiltelefon?" => {
        team.log(team.ann, "Handy", "Mobiltelefon")
        team.log(team.bo, "Mobiltelefon", "Handy")
      }
      else => team.ann.send(Server.corrections.withdraw(id))
    }

    expect becomes_true(15s, () => tab.texts(css("h1")) == [heading])
    expect team.ann.open_tab(link).texts(css("h1")) == [heading]
  })
}

test "the drawing goes round in the order of the corrections, and says who made each" {
  play(() => {
    team = in_a_circle()
    team.log(team.bo, "sign in", "log on")
    team.log(team.lead, "log on", "log in")
    team.log(team.ann, "log in", "sign in")
    team.log(team.ann, "log in", "enter")
    tab = team.bo.open_tab("/")
    tab.click("log in or sign in or log on?")
    expect tab.texts(css(".drawing .wording")) == ["log in", "sign in", "log on"]
    expect tab.texts(css(".drawing small")) == ["ann ×2", "bo", "Lead reviewer"]
    expect tab.count(css(".drawing .arrow")) == 4 and tab.count(css(".drawing .chosen")) == 0

    // Three arrows are arcs of the ring. Only Bo's way back cuts across it.
    expect tab.count(css(`.arrow[d*="A"]`)) == 3

    team.rule("sign in")
    expect becomes_true(15s, () => tab.texts(css(".drawing del")) == ["log in", "log on"])
  })
}

test "a lead rules by meaning, starting from the source terms, and upholds that in one press" {
  play(() => {
    team = Agency()
    team.log_for(team.ann, "Konto", "Account", "user account")
    team.log_for(team.ann, "Konto", "Account", "User Account ")
    team.log_for(team.bo, "Account", "Konto", "bank account")
    team.log_for(team.bo, "Account", "Konto", "ledger")
    tab = team.lead.open_tab("/")
    tab.click("Konto or Account?")
    tab.click("By meaning")
    expect tab.value("Meaning 1") == "user account" and tab.value("Meaning 2") == "bank account"
    tab.type("Wording 1", "Account")
    tab.type("Wording 2", "Konto")
    tab.click("Make the ruling")
    expect team.answer("Konto") == split_answers

    team.log(team.bo, "Account", "Konto")
    tab.reload()
    tab.click("Uphold the ruling")
    expect tab.texts(css("#challenges .badge")) == ["Ruling upheld"]

    tab.type("Meaning 1", "LED")
    expect tab.texts(css("[role=option]")) == ["ledger"]
    tab.click(css("[role=option]"))
    tab.click("Change the ruling")
    expect team.answer("Konto") == "Account for ledger, Konto for bank account"

    tab.click("One answer")
    expect tab.texts(css(".choice .badge")) == ["Stands for “bank account”", "Stands for “ledger”"]
    tab.click("Konto")
    tab.click("Change the ruling")
    expect tab.texts(css("h1")) == ["Use Konto"]
  })
}

test "a lead adds and removes meanings, and is told which name is at fault" {
  play(() => {
    team = split()
    tab = team.lead.open_tab("/")
    tab.click(css(".entry a"))
    expect tab.is_disabled("Remove meaning 1")
    for _ in 0..4 { tab.click("Add a meaning") }
    expect tab.is_disabled("Add a meaning")
    for number in [6, 4, 1] { tab.click("Remove meaning {number}") }
    for (number, name) in [(2, "login"), (3, "Bank Account")] {
      tab.type("Meaning {number}", name)
      tab.type("Wording {number}", "Account")
    }

    tab.click("Change the ruling")
    expect tab.texts(css(".meaning-row:nth-of-type(3) .field-error"))
      == ["Another meaning has that name."]
    expect team.answer("Konto") == split_answers

    tab.type("Meaning 3", "profile")
    tab.click("Change the ruling")
    expect team.answer("Konto") == "Konto for bank account, Account for login, Account for profile"
  })
}
