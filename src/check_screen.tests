// Scenes in which a translator checks a draft.
import test_tabs { css }
import server/scenarios { becomes_true, wait }
import ./agency { in_a_circle }
import ./main { play }
import ./people { invited }

with scenarios, test_tabs

test "a draft is marked up by its own client's corrections, and follows a ruling" {
  play(() => {
    team = in_a_circle()
    team.log(team.ann, "trolley", "cart")
    team.log(team.bo, "cart", "basket")
    _ = team.with_client("Zenith")
    tab = invited("tom").0.open_tab("/check")
    tab.type("Client", "Acme")
    tab.type("Language", "English")
    tab.type("Your draft", "A basket? Log in to put cartons in your trolley. Trolley full!")
    expect tab.is_visible("1 wording to change, and 1 waiting for a ruling.")
    expect tab.texts(css(".findings p"))
      == ["trolley ×2 → basket", "log in has no answer until a lead rules", "basket is right"]
    expect tab.texts(css(".proof .to-replace")) == ["trolley", "Trolley"]

    team.rule("sign in")
    expect becomes_true(15s, () => tab.is_visible("log in → sign in"))
    expect tab.is_visible("2 wordings to change, and 0 waiting for a ruling.")

    tab.type("Client", "Zenith")
    expect tab.is_visible("The book found nothing to change.")
    wait(5s)
    tab.set_allowed(:dialogs, true)
    tab.reload()
    expect tab.value("Your draft") == "" and not tab.has_text(css("body"), "cartons")
  })
}
