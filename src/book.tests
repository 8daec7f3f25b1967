import test_tabs { css }
import server/scenarios { TestClient, becomes_true, wait }
import ./account { signed_in }
import ./agency { Agency, in_a_circle, lead_with_sample }
import ./main { play }
import ./people { invited }

with scenarios

fn headwords(reader: TestClient, wanted: Search) -> List<Text> {
  reader.send(Server.book.search(wanted)).entries.map(it => it.headword)
}

test "a search finds any wording or source term, whatever its capitals and accents" {
  play(() => {
    lead = lead_with_sample()
    for words in ["UBERWEIS", " geldtransfer\u{a0}", "transfer"] {
      expect headwords(lead, Search { words }) == ["Überweisung"]
    }

    expect headwords(lead, Search { words: "pass boarding" }) == ["tarjeta de embarque"]
    expect headwords(lead, Search { words: "boarding ticket" }).is_empty()
  })
}

test "the exact wording comes first, and no entry falls between two pages" {
  play(() => {
    team = Agency()
    team.log(team.ann, "old", "new")
    for number in 1..=21 { team.log(team.ann, "old {number}", "new {number}") }
    first = headwords(team.bo, Search { words: "Old", page: -1 })
    last = headwords(team.bo, Search { words: "Old", page: 99 })
    expect first[0] == "new" and first.size == 20 and last.size == 2
    expect Set.of(first + last).size == 22
  })
}

test "a disputed wording's circle comes before an entry that only mentions it" {
  play(() => {
    team = in_a_circle()
    team.log(team.ann, "log in", "enter")
    wait(1m)
    team.log(team.ann, "type", "enter")
    expect headwords(team.bo, Search { words: "log in" }) == ["log in", "enter"]
  })
}

// ## Through the page

test "the book lists each answer, latest first, and counts what's found" with test_tabs {
  play(() => {
    toms = invited("tom").0.open_tab("/")
    expect toms.is_visible("The book is empty") and not toms.is_visible("Load a sample")
    tab = signed_in("lead").open_tab("/")
    tab.click("Load a sample")
    expect tab.texts(css(".entry h2")) == [
      "einloggen or anmelden?",
      "Use billete",
      "mail or e-mail or courriel?",
      "Use einloggen",
      "Use Warenkorb",
      "Use tarjeta de embarque",
      "Use Überweisung",
    ]
    expect tab.texts(css("[role=tab]"))
      == ["All 7", "Unsettled 2", "Challenged 1", "Ruled 1", "Advised 3"]

    tab.type("Client", "Tern Air")
    tab.type("Language", "Spanish")
    expect tab.texts(css(".advice")) == ["Instead of pasaje, boleto", "Instead of pase de abordar"]
    tab.click("Challenged 1")
    expect tab.texts(css(".facts > *")) == [
      "Ruled, with 1 challenge",
      "Tern Air · Spanish · for “ticket”",
      "4 corrections · 3 days ago",
    ]
    tab.type("Search", "embarque")
    expect becomes_true(2s, () => tab.is_visible("Nothing in the book matches."))
  })
}

test "an open book follows a ruling, and a challenge doesn't change its answer" with test_tabs {
  play(() => {
    (team, tab) = (in_a_circle(), invited("tom").0.open_tab("/"))
    expect tab.texts(css(".advice")) == ["None of these is recommended until a lead rules."]
    team.rule("sign in")
    team.log(team.bo, "sign in", "log on")
    expect becomes_true(15s, () => tab.is_visible("Ruled, with 1 challenge"))
    expect tab.texts(css(".entry h2")) == ["Use sign in"]
    expect tab.texts(css(".aside")) == ["Proposed, but not adopted: “log on”"]
  })
}

test "a ruling moves its entry to the top, and a fork names its other answer" with test_tabs {
  play(() => {
    team = in_a_circle()
    for answer in ["basket", "bag"] {
      team.log(team.ann, "cart", answer)
      wait(1m)
    }

    team.rule("sign in")
    tab = team.bo.open_tab("/")
    expect tab.texts(css(".entry h2")) == ["Use sign in", "Use basket", "Use bag"]
    expect tab.texts(css(".aside"))
      == ["“cart” has also been corrected to “bag”.", "“cart” has also been corrected to “basket”."]
  })
}

test "the book turns its pages, and a new search starts at the first" with test_tabs {
  play(() => {
    team = Agency()
    for number in 1..=21 { team.log(team.ann, "old {number}", "new {number}") }
    tab = team.bo.open_tab("/")
    tab.click(css("button", text: "2"))
    expect tab.count(css(".entry")) == 1
    tab.type("Search", "old")
    expect becomes_true(2s, () => tab.count(css(".entry")) == 20)
  })
}
