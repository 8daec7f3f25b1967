import test_tabs { css }
import server/scenarios
import ./agency { lead_with_sample }
import ./main { play }

with scenarios, test_tabs

test "a lead works through what's waiting until nothing is" {
  play(() => {
    tab = lead_with_sample().open_tab("/circles")
    expect tab.texts(css(".circle h2"))
      == ["einloggen or anmelden?", "mail or e-mail or courriel?", "Use billete"]
    for (link, chosen, button, waiting) in [
      ("Rule einloggen", "anmelden", "Make the ruling", "3"),
      ("Rule mail", "courriel", "Make the ruling", "2"),
      ("Review billete", "billete", "Uphold the ruling", "1"),
    ] {
      expect tab.texts(css("nav .badge")) == [waiting]
      tab.click(link)
      tab.click(chosen)
      tab.click(button)
      tab.back()
    }

    expect tab.is_visible("Nothing is going in circles") and tab.count(css("nav .badge")) == 0
  })
}
