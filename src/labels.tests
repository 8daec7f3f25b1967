import server/scenarios
import ./main { play }
import ./people { invited }

with scenarios

test "a reviewer adds a client, but not one that the book already has" {
  play(() => {
    (rita, _) = invited("rita", :reviewer)
    _ = rita.send(Server.labels.add(:client, "Zenith Bank"))
    _ = rita.send(Server.labels.add(:client, "Élan"))
    expect rita.send(Server.labels.add(:client, " zenith  BANK")) fails e
      and e.message == "The book already has Zenith Bank."
    expect rita.send(Server.labels.list()).map(label => label.name) == ["Élan", "Zenith Bank"]
  })
}

test "a translator can't add a client or a language" {
  play(() => {
    expect invited("tom").0.send(Server.labels.add(each(:client, :language), "Acme")) fails e
      and e.message == "Only a reviewer can add a client or a language."
  })
}
