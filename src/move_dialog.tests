// Scenes in which someone moves a correction on the page.
import test_tabs { BrowserTab, css }
import server/scenarios { TestClient, becomes_true, wait }
import ./agency { Agency, in_a_circle, split }
import ./corrections { Proposal }
import ./labels
import ./main { play }
import ./entries

with scenarios, test_tabs

fn entry_tab(team: Agency, person: TestClient, wording: Str) -> BrowserTab {
  person.open_tab("/entries/{team.scope.client_id}/{team.scope.language_id}?wording={wording}")
}

fn choose_client(tab: BrowserTab, name: Str) {
  tab.type(css("dialog label:first-child > select"), name)
  wait(1s)
}

test "a reviewer moves a correction once, whatever the network does, and its entry says so" {
  play(() => {
    acme = Agency()
    birke = acme.with_client("Birke")
    _ = acme.ann.send(Server.corrections.log(acme.scope, Proposal {
      replaced: "Handy",
      replacement: "Smartphone",
      source_term: "phone",
      reason: "House style.",
    }))

    wait(24h)
    tab = entry_tab(acme, acme.ann, "Handy")
    tab.click("Move Handy → Smartphone")
    tab.click("Move it")
    expect tab.is_visible("It's already under Acme · English.")
    choose_client(tab, "Choose a client")
    tab.click("Move it")
    expect tab.is_visible("Choose a client and a language first.")

    choose_client(tab, "Birke")
    tab.set_network(each(:ok, :lost_reply(1)))
    tab.click("Move it")
    wait(45s)
    expect tab.count(css("dialog")) == 0 and tab.texts(css("h1")) == ["“Handy” isn't in the book"]

    moved = entry_tab(birke, acme.bo, "Handy")
    expect moved.texts(css(".timeline p, .timeline small")) == [
      "Handy → Smartphone",
      "For “phone”",
      "House style.",
      "ann · 1 day ago",
      "Moved from Acme · English by ann on Mar 2, 2027",
    ]
  })
}

test "a move has the warnings of logging there, and the book's spelling can be declined" {
  play(() => {
    acme = Agency()
    birke = acme.with_client("Birke")
    birke.log(acme.bo, "einloggen", "anmelden")
    acme.log(acme.ann, "Anmelden", "Einloggen")
    tab = entry_tab(acme, acme.ann, "Anmelden")
    tab.click("Move Anmelden → Einloggen")
    choose_client(tab, "Birke")
    expect tab.texts(css(".forecast p")) == [
      "This closes a circle. The book won't recommend “einloggen” or “anmelden” until a lead rules.",
      "To match the book's spelling, this will be saved as “anmelden” → “einloggen”.",
    ]

    if each(false, true) {
      tab.click("Keep its spelling, since it's a different wording")
      wait(1s)
      expect tab.count(css(".forecast p")) == 0
      tab.click("Move it")
      expect birke.answer("Anmelden") == "Einloggen" and birke.answer("einloggen") == "anmelden"
    } else {
      tab.click("Move it")
      expect birke.entry("anmelden").summary.status is :unsettled
    }
  })
}

test "the warning for a move goes by the correction's source term" {
  play(() => {
    acme = split()
    birke = acme.with_client("Birke")
    birke.log_for(acme.bo, "Zugang", "Konto", "user account")
    tab = entry_tab(birke, acme.lead, "Zugang")
    tab.click("Move Zugang → Konto")
    choose_client(tab, "Acme")
    expect tab.has_text(css(".forecast"), "This will be shown as a challenge")
    tab.click("Move it")
    expect acme.entry("Konto").summary.challenge_count == 1
  })
}

test "a move that's overtaken is refused and says why, even once its row has changed or gone" {
  play(() => {
    acme = Agency()
    (birke, french) = (acme.with_client("Birke"), acme.with_language("French"))
    id = acme.logged(acme.ann, "Handy", "Smartphone")
    tab = if each(false, true) {
      entry_tab(acme, acme.ann, "Handy")
    } else {
      acme.ann.open_tab("/log")
    }

    tab.click("Move Handy → Smartphone")
    choose_client(tab, "Birke")
    (call, message) = each(
      (
        acme.moving("Handy", french),
        "That correction has been moved since you saw it. It's now under Acme · French.",
      ),
      (Server.corrections.withdraw(id), "That correction has already been withdrawn."),
      (Server.labels.set_archived(birke.scope.client_id, true), "Birke has been archived."),
    )
    acme.lead.send(call)
    wait(each(0s, 30s))
    tab.click("Move it")
    expect tab.is_visible(message)
    expect not acme.ann.get("/glossary.csv").body.contains("Birke")
    expect acme.ann.send(Server.corrections.my_latest()).all(it => it.scope != birke.scope)
  })
}

test "canceling or going back moves nothing, and the next move starts afresh" {
  play(() => {
    acme = in_a_circle()
    _ = acme.with_client("Birke")
    tab = acme.lead.open_tab("/")
    tab.click("log in or sign in?")
    tab.click("Move log in → sign in")
    choose_client(tab, "Birke")
    tab.click("Cancel")
    wait(1s)
    tab.click("Move sign in → log in")
    expect tab.texts(css("dialog .change")) == ["sign in → log in"]
    expect tab.value("Client") == acme.scope.client_id
    tab.back()
    expect tab.count(css("dialog")) == 0 and acme.entry("log in").corrections.size == 2
  })
}

test "a correction that a ruling rests on has neither button" {
  play(() => {
    acme = in_a_circle()
    acme.rule("sign in")
    acme.log(acme.bo, "sign in", "log on")
    tab = entry_tab(acme, acme.lead, "sign%20in")
    expect tab.count(css("#earlier li")) == 2 and tab.count(css("#earlier button")) == 0
    expect tab.texts(css("#challenges button")) == ["Move", "Withdraw"]
    bos = acme.bo.open_tab("/log")
    expect bos.texts(css("aside .change, aside button"))
      == ["sign in → log on", "Move", "Withdraw", "sign in → log in"]
  })
}

test "a reviewer moves one of their latest corrections, and back, and the form keeps its client" {
  play(() => {
    acme = Agency()
    birke = acme.with_client("Birke")
    acme.log(acme.ann, "einloggen", "anmelden")
    birke.log(acme.bo, "anmelden", "einloggen")
    tab = acme.ann.open_tab("/log?client={acme.scope.client_id}")
    tab.click("Move einloggen → anmelden")
    choose_client(tab, "Birke")
    expect tab.has_text(css("dialog .forecast"), "This closes a circle.")
    tab.click("Move it")
    wait(1s)
    expect tab.texts(css("aside small")) == ["Birke · English · now"]
    expect tab.texts(css("nav .badge")) == ["1"] and tab.value("Client") == acme.scope.client_id

    tab.click("Move einloggen → anmelden")
    choose_client(tab, "Acme")
    tab.click("Move it")
    expect tab.texts(css("aside small")) == ["Acme · English · now"]
  })
}

test "a correction that a lead has moved is among its reviewer's latest, where they can withdraw it" {
  play(() => {
    acme = Agency()
    french = acme.with_language("French")
    acme.log(acme.bo, "anmelden", "einloggen")
    tab = acme.bo.open_tab("/log")
    tab.click("Withdraw anmelden → einloggen")
    acme.lead.send(acme.moving("anmelden", french))
    expect becomes_true(15s, () => tab.has_text(css("aside"), "Acme · French"))
    tab.click("Withdraw it")
    expect tab.has_text(css("body"), "That correction has been moved since you saw it.")
    expect french.answer("anmelden") == "einloggen"

    wait(1s)
    tab.click("Withdraw anmelden → einloggen")
    tab.click("Withdraw it")
    expect tab.is_visible("What you log will be listed here.")
    expect acme.bo.send(Server.entries.one(french.scope, "anmelden")) is none
  })
}
