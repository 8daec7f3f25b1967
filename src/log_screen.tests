// Scenes in which a reviewer logs corrections on the page.
import test_tabs { BrowserTab, css }
import server/scenarios { wait }
import ./agency { Agency, in_a_circle, split }
import ./main { play }
import ./people { invited }

with scenarios, test_tabs

fn bo_types(team: Agency, replaced: Str, replacement: Str) -> BrowserTab {
  tab = team.bo.open_tab("/log")
  tab.type("Client", "Acme")
  tab.type("Language", "English")
  tab.type(css("#replaced"), replaced)
  tab.press("escape")
  tab.type(css("#replacement"), replacement)
  tab.press("escape")
  wait(1s)
  tab
}

test "a reviewer is warned of a circle, and it's logged once whatever the network does" {
  play(() => {
    team = Agency()
    team.log(team.ann, "log in", "sign in")
    team.log(team.bo, "cart", "basket")
    tab = bo_types(team, "Sign in", "log in")
    expect tab.texts(css(".forecast p")) == [
      "This closes a circle. The book won't recommend “log in” or “sign in” until a lead rules.",
      "To match the book's spelling, this will be logged as “sign in” → “log in”.",
    ]

    tab.type("Source term (optional)", "anmelden")
    tab.type("Why (optional)", "House style.")
    tab.set_network(each(:lost_request(1), :lost_reply(1)))
    tab.click("Log correction")
    wait(45s)
    expect tab.texts(css("aside .change")) == ["sign in → log in", "cart → basket"]
    expect team.entry("log in").corrections.map(it => it.reason) == ["", "House style."]
    expect team.entry("log in").summary.source_terms == ["anmelden"]
    expect tab.value(css("#replaced")) == "" and tab.value("Why (optional)") == ""
  })
}

test "an Enter straight after typing logs the correction once" {
  play(() => {
    team = Agency()
    tab = bo_types(team, "Handy", "")
    tab.set_network(:late_reply(500ms), only: "corrections/preview")
    tab.paste(css("#replacement"), "Smartphone")
    tab.press("enter")
    wait(5s)
    expect tab.texts(css(".form-error")) == []
    expect tab.texts(css("aside .change")) == ["Handy → Smartphone"]
    expect tab.value(css("#replaced")) == "" and tab.value(css("#replacement")) == ""
  })
}

test "the form saves what it would after a pause, whichever of its queries is unanswered" {
  set_time_limit(2m)
  play(() => {
    team = Agency()
    team.log(team.ann, "du", "Sie")
    tab = bo_types(team, "sie", "e")
    keeps_spelling = each(false, true)
    if keeps_spelling {
      tab.click("Keep my spelling, since it's a different wording")
    }

    tab.type("Source term (optional)", "she")
    tab.type("Why (optional)", "It's a man.")
    wait(1s)

    late = each("preview", "suggest", "meanings")
    tab.set_network(:late_reply(2s), only: "corrections/{late}")
    tab.paste(css("#replacement"), "r")
    if each(false, true) {
      tab.click("Log correction")
    } else {
      tab.press("enter")
      tab.press("enter")
    }

    wait(5s)
    expect tab.texts(css(".form-error, .field-error, .forecast, [role=option]")) == []
    expect tab.texts(css("aside .change")) == [if keeps_spelling { "sie → er" } else { "Sie → er" }]
    saved = team.entry("er").corrections.last() else never
    expect (saved.source_term, saved.reason) == ("she", "It's a man.")
    fields = [css("#replaced"), css("#replacement"), "Source term (optional)", "Why (optional)"]
    expect fields.all(field => tab.value(field) == "")
  })
}

test "a reviewer can keep their own spelling" {
  play(() => {
    team = Agency()
    team.log(team.ann, "du", "Sie")
    tab = bo_types(team, "sie", "er")
    tab.click("Keep my spelling, since it's a different wording")
    tab.click("Log correction")
    expect team.answer("du") == "Sie" and team.answer("sie") == "er"
  })
}

test "a reviewer is offered the book's wordings, and told of a ruling that they'd challenge" {
  play(() => {
    team = in_a_circle()
    team.rule("sign in")
    tab = bo_types(team, "sign in", "")
    tab.type(css("#replacement"), "LOG")
    wait(1s)
    expect tab.texts(css("[role=option]")) == ["log in"]
    expect tab.has_text(css(".forecast"), "A lead chose “sign in”.")
  })
}

test "no list covers the warning when there's nothing to suggest" {
  play(() => {
    team = Agency()
    team.log(team.ann, "Karte", "Ticket")
    tab = bo_types(team, "", "")
    for (field, wording) in [("#replaced", "Ticket"), ("#replacement", "Karte")] {
      tab.type(css(field), wording)
      wait(1s)
      expect not tab.is_visible("No matches") and not tab.is_visible(css("[role=listbox]"))
      expect tab.attribute(css(field), "aria-expanded") == "false"
    }

    expect tab.has_text(css(".forecast"), "This closes a circle.")
  })
}

test "a reviewer is offered a ruling's meanings, and the warning follows their source term" {
  play(() => {
    team = split()
    ruled = "A lead chose “Account” for “user account” and “Konto” for “bank account”."
    tab = bo_types(team, "Zugang", "")
    expect tab.count(css(".meanings")) == 0
    tab.type(css(each("#replaced", "#replacement")), " KONTO")
    wait(1s)
    expect tab.texts(css(".meanings button")) == ["user account", "bank account"]

    tab.type(css("#replaced"), "Zugang")
    tab.type(css("#replacement"), "Konto")
    tab.press("escape")
    wait(1s)
    expect tab.texts(css(".forecast p"))
      == ["{ruled} If you mean one of those, give it as the source term."]
    tab.click("user account")
    wait(1s)
    expect tab.texts(css(".forecast p"))
      == ["{ruled} This will be shown as a challenge, and the ruling stands."]
    tab.click("bank account")
    wait(1s)
    expect tab.texts(css(".forecast p")) == ["This is in line with a ruling."]

    tab.click("Log correction")
    expect team.entry("Konto").corrections.last()?.source_term == "bank account"
    expect tab.value("Source term (optional)") == ""
  })
}

test "a mistake is explained, and what was typed stays" {
  play(() => {
    tab = bo_types(Agency(), "cart", "cart ")
    tab.click("Log correction")
    expect tab.is_visible("That's the same as the wording that it replaces.")
    tab.type("Client", "Choose a client")
    tab.click("Log correction")
    expect tab.is_visible("Choose a client and a language first.")
    expect tab.value(css("#replaced")) == "cart"
  })
}

test "a translator isn't offered the form, and is told why if they go to it" {
  play(() => {
    tab = invited("tom").0.open_tab("/")
    expect not tab.is_visible("Log")
    tab.visit("/log")
    expect tab.is_visible("Only a reviewer can log a correction.")
  })
}
