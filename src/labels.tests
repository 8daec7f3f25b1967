import test_tabs { css }
import server/scenarios
import ./agency { in_a_circle }
import ./book { Search }
import ./main { play }
import ./people { invited }

with scenarios

test "a reviewer adds a client, but not one that the book already has" {
  play(() => {
    (rita, _) = invited("rita", :reviewer)
    _ = rita.send(Server.labels.add(:client, "Zenith Bank"))
    _ = rita.send(Server.labels.add(:client, "Élan"))
    expect rita.send(
      Server.labels.add(:client, each(" zenith  BANK", "Zenith Bank\u{200d}"))
    ) fails e and e.message == "The book already has Zenith Bank."
    expect rita.send(Server.labels.list()).map(label => label.name) == ["Élan", "Zenith Bank"]
  })
}

test "a translator can't add a client or a language" {
  play(() => {
    expect invited("tom").0.send(Server.labels.add(each(:client, :language), "Acme")) fails e
      and e.message == "Only a reviewer can add a client or a language."
  })
}

test "a reviewer adds a language on the page, but can't rename or archive anything" with test_tabs {
  play(() => {
    team = in_a_circle()
    tab = team.ann.open_tab("/clients")
    tab.type("New language", "Danish")
    tab.click("Add language")
    expect tab.texts(css("main li")) == ["Acme", "Danish", "English"]

    id = team.scope.client_id
    expect team.ann.send(Server.labels.rename(id, Edit.of("Acme", "Apex"))) fails e
      and e.kind is :forbidden
    expect team.ann.send(Server.labels.set_archived(id, true)) fails e and e.kind is :forbidden
  })
}

test "an archived client is out of the book until a lead restores it" with test_tabs {
  play(() => {
    team = in_a_circle()
    (tab, decision) = (team.lead.open_tab("/clients"), team.deciding("log in", "log in"))
    tab.click("Rename Acme")
    tab.type("Name", "Apex")
    tab.click("Save")
    tab.click("Archive Apex")
    expect team.bo.send(Server.book.search(Search {})).entries.is_empty()
    expect team.log(team.bo, "cart", "basket") fails e and e.message == "Apex has been archived."
    expect team.lead.send(decision) fails e and e.message == "Apex has been archived."

    tab.click("Restore Apex")
    expect team.bo.send(Server.book.search(Search {})).entries.map(it => it.client) == ["Apex"]
  })
}

test "an archived language is out of the book too" {
  play(() => {
    team = in_a_circle()
    team.lead.send(Server.labels.set_archived(team.scope.language_id, true))
    expect team.bo.send(Server.book.search(Search {})).entries.is_empty()
  })
}
