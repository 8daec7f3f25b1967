// Scenes in which a translator checks a draft.
import test_tabs { BrowserTab, css }
import server/scenarios { becomes_true, wait }
import ./agency { Agency, in_a_circle }
import ./main { play }
import ./people { invited }

with scenarios, test_tabs

test "a draft is marked up by its own client's corrections, and follows a ruling" {
  play(() => {
    team = in_a_circle()
    team.log(team.ann, "trolley", "cart")
    team.log(team.bo, "cart", "basket")
    _ = team.with_client("Zenith")
    tab = invited("tom").0.open_tab("/check")
    tab.type("Client", "Acme")
    tab.type("Language", "English")
    tab.type("Your draft", "A basket? Log in to put cartons in your trolley. Trolley full!")
    expect tab.is_visible("1 wording to change, and 1 waiting for a ruling.")
    expect tab.texts(css(".findings p"))
      == ["trolley ×2 → basket", "log in has no answer until a lead rules", "basket is right"]
    expect tab.texts(css(".proof .to-replace")) == ["trolley", "Trolley"]

    team.rule("sign in")
    expect becomes_true(15s, () => tab.is_visible("log in → sign in"))
    expect tab.is_visible("2 wordings to change, and 0 waiting for a ruling.")

    tab.type("Client", "Zenith")
    expect tab.is_visible("The book found nothing to change.")
    wait(5s)
    tab.set_allowed(:dialogs, true)
    tab.reload()
    expect tab.value("Your draft") == "" and not tab.has_text(css("body"), "cartons")
  })
}

pub fn checking(team: Agency, draft: Str) -> BrowserTab {
  tab = team.bo.open_tab("/check?client={team.scope.client_id}&language={team.scope.language_id}")
  tab.type("Your draft", draft)
  tab
}

test "a right wording doesn't hide a wrong one that overlaps it" {
  play(() => {
    team = Agency()
    team.log(team.ann, "my account", "your account")
    team.log(team.ann, "account settings", "account preferences")
    tab = checking(team, "Open your account settings.")
    expect tab.is_visible("1 wording to change, and 0 waiting for a ruling.")
    expect tab.texts(css(".findings p"))
      == ["account settings → account preferences", "your account is right"]
    expect tab.texts(css(".proof .to-replace")) == ["account settings"]
    expect tab.texts(css(".proof .to-keep")) == ["your"]
    expect tab.texts(css(".proof")) == ["Open your account settings."]
  })
}

test "a wording that was replaced in several ways is given each answer" {
  play(() => {
    team = Agency()
    for answer in ["bag", "basket", "trolley"] { team.log(team.ann, "cart", answer) }
    expect checking(team, "cart").texts(css(".findings p")) == ["cart → bag, basket, or trolley"]
  })
}

test "a wording isn't found where it's inside a longer one" {
  play(() => {
    team = Agency()
    team.log(team.ann, "Konto", "mein Konto")
    tab = checking(team, "Öffne mein Konto")
    expect tab.is_visible("The book found nothing to change.")
    tab.type("Your draft", "Öffne das Konto")
    expect tab.is_visible("1 wording to change, and 0 waiting for a ruling.")
  })
}
