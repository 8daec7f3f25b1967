import server/scenarios { TestClient }
import ./agency { Agency, lead_with_sample }
import ./main { play }

with scenarios

fn headwords(reader: TestClient, wanted: Search) -> List<Text> {
  reader.send(Server.book.search(wanted)).entries.map(it => it.headword)
}

test "a search finds any wording or source term, whatever its capitals and accents" {
  play(() => {
    lead = lead_with_sample()
    for words in ["UBERWEIS", " geldtransfer\u{a0}", "transfer"] {
      expect headwords(lead, Search { words }) == ["Überweisung"]
    }

    expect headwords(lead, Search { words: "pass boarding" }) == ["tarjeta de embarque"]
    expect headwords(lead, Search { words: "boarding ticket" }).is_empty()
  })
}

test "the exact wording comes first, and no entry falls between two pages" {
  play(() => {
    team = Agency()
    team.log(team.ann, "old", "new")
    for number in 1..=21 { team.log(team.ann, "old {number}", "new {number}") }
    first = headwords(team.bo, Search { words: "Old", page: -1 })
    last = headwords(team.bo, Search { words: "Old", page: 99 })
    expect first[0] == "new" and first.size == 20 and last.size == 2
    expect Set.of(first + last).size == 22
  })
}
