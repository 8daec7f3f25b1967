import test_tabs { css }
import server/scenarios
import ./agency { lead_with_sample }
import ./main { play }

with scenarios, test_tabs

test "a lead works through what's waiting until nothing is" {
  play(() => {
    tab = lead_with_sample().open_tab("/circles")
    expect tab.texts(css(".circle h2"))
      == ["einloggen or anmelden?", "mail or e-mail or courriel?", "Use billete"]
    for (link, chosen, button, waiting) in [
      ("Rule einloggen", "anmelden", "Make the ruling", "3"),
      ("Rule mail", "courriel", "Make the ruling", "2"),
      ("Review billete", "billete", "Uphold the ruling", "1"),
    ] {
      expect tab.texts(css("nav .badge")) == [waiting]
      tab.click(link)
      tab.click(chosen)
      tab.click(button)
      tab.back()
    }

    expect tab.is_visible("Nothing is going in circles") and tab.count(css("nav .badge")) == 0
  })
}

test "the table says who has undone whom, how often, and over what" {
  play(() => {
    tab = lead_with_sample().open_tab("/circles")
    tab.resize(1280, 1400)
    names = tab.texts(css("td .person > :last-child")).map(name => Text(name.cut(' ').0))
    expect names.join(" ") == "Jonas Greta Greta Jonas Mateo Inés Amir Luc Luc Camille Inés Mateo"
    expect tab.texts(css("td .badge")) == ["2", "2", "1", "1", "1", "1"]
    expect tab.texts(css("td a"))
      == ["anmelden", "einloggen", "Einkaufswagen", "billete", "courriel", "e-mail", "pasaje"]
  })
}
