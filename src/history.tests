// Plays whole histories on the real server and on a plain model, and compares them after each step.
import calls { ExportCall, Seen }
import random { Rng }
import server/scenarios { TestClient, kill, move_clock, start }
import ../share/answer { Answer }
import ./agency { Agency, recommended }
import ./book
import ./corrections { Proposal }
import ./disputes
import ./entries
import ./main { play }
import ./model/advice { Advice }
import ./model/correction { Scope }
import ./model/examples { written }
import ./people { invited }
import ./plain_book { Logged, PlainBook, distinct_sorted }
import ./rulings { Dispute }

with scenarios

test "the server agrees with a plain book, through any history" (seed: u64) {
  set_time_limit(3m)
  play(() => { _ = play_history(seed, 60) })
}

// This also shows that the steps which are drawn get far enough to be worth comparing.
test "one long history has everything that can happen" {
  set_time_limit(3m)
  play(() => {
    happened = play_history(1, 400)
    expect Event.all.filter(event => not happened.has(event)) == []
  })
}

type Event =
  | held_back_by_spelling
  | withdrawn
  | not_their_own
  | kept_by_ruling
  | ruled
  | second_ruling
  | upheld
  | changed
  | changed_back
  | changed_to_proposal
  | changed_spelling
  | not_a_lead
  | not_a_choice
  | out_of_date
  | challenged
  | challenged_by_spelling
  | challenge_answered
  | restarted

// Every client and language uses the same few wordings, so any mix-up between them shows. Three of
// them have several spellings.
const wordings: List<Text> = ["a's", "A's", "a’s", "b", "B", "c", "C", "d", "e", "f", "g"]

data Person { name: Text, client: TestClient, is_lead: Bool = false }

// `name` is how the CSV begins this client's and language's rows.
data Place { name: Text, scope: Scope, model: PlainBook = PlainBook {}, open_page: Look? = none }

// What a lead's page had, and what the model had at that time.
data Look { wording: Text, dispute: Dispute, model: PlainBook }

data History { rng: Rng, people: List<Person>, places: List<Place>, happened: Set<Event> = Set() }

fn play_history(seed: u64, step_count: Int) -> Set<Event> {
  team = Agency()
  var history = History {
    rng: random.new(seed),
    people: [
      Person { name: "lead", client: team.lead, is_lead: true },
      Person { name: "max", client: invited("max", :lead).0, is_lead: true },
      Person { name: "ann", client: team.ann },
      Person { name: "bo", client: team.bo },
    ],
    places: [
      Place { name: "Acme,English", scope: team.scope },
      Place { name: "Zenith,English", scope: team.with_client("Zenith").scope },
      Place { name: "Acme,German", scope: team.with_language("German").scope },
    ],
  }

  reader = invited("tom").0
  for _ in 0..step_count {
    // Most steps are in the first place, so that even a short history gets far there.
    at = history.rng.weighted([4.0, 1.0, 1.0]) else never
    history.take_step(at)
    expect_same_entries(team.lead, history.places[at])
    expect_same_advice(reader, history.places)
    expect_same_waiting(reader, history.places)
  }

  for place in history.places { expect_same_entries(team.lead, place) }
  history.happened
}

// ## The steps

fn History.take_step(edit self, at: Int) {
  person = @rng.choice(@people) else never
  match @rng.below(40) {
    0..=17 => @log(at, person)
    18..=24 => @withdraw(at, person)
    25..=37 => @decide(at, person)
    38 => move_clock(-1h)
    else => {
      kill()
      start([])
      @happened.add(:restarted)
    }
  }

  model = copy @places[at].model
  if model.wordings().any(it => model.is_held_back(it) and model.circle_with(it).is_empty()) {
    @happened.add(:held_back_by_spelling)
  }

  for ruling in model.rulings {
    stances = model.logged.map(it => ruling.stance_of(it))
    if stances.has(:challenge) { @happened.add(:challenged) }
    if stances.has(:answered_challenge) { @happened.add(:challenge_answered) }
    respelled = model.logged.filter(
      it => not ruling.wordings.has(it.replaced) and not ruling.wordings.has(it.replacement)
    )
    if respelled.any(it => ruling.stance_of(it) is :challenge) {
      @happened.add(:challenged_by_spelling)
    }
  }
}

fn History.log(edit self, at: Int, person: Person) {
  edit place = @places[at]
  [first, second] = @rng.sample(wordings, 2) else never
  (replaced, replacement) = match @rng.choice(place.model.logged) {
    some(undone) if @rng.chance(0.3) => (undone.replacement, undone.replaced)
    else => (first, second)
  }

  proposal = Proposal { replaced, replacement, keeps_spelling: true }
  id = person.client.send(Server.corrections.log(place.scope, proposal))
  place.model.logged.push(Logged { id, author: person.name, replaced, replacement })
}

fn History.withdraw(edit self, at: Int, person: Person) {
  edit model = @places[at].model
  logged = @rng.choice(model.logged) else return
  refusal = refusal_of(person, Server.corrections.withdraw(logged.id))
  if not person.is_lead and logged.author != person.name {
    expect refusal == "Only the reviewer who logged a correction, or a lead, can withdraw it."
    @happened.add(:not_their_own)
  } else if model.must_keep(logged) {
    expect refusal == "A ruling rests on this correction, so it stays in the book."
    @happened.add(:kept_by_ruling)
  } else {
    expect refusal is none
    model.logged.retain(it => it != logged)
    @happened.add(:withdrawn)
  }
}

// Someone opens a dispute, and either decides at once or leaves the page open for a later step.
fn History.decide(edit self, at: Int, person: Person) {
  edit place = @places[at]
  model = copy place.model
  disputed = model.wordings().filter(it => not model.disputed_with(it).is_empty())
  look = place.open_page.take() else {
    wording = @rng.choice(disputed) else return
    fresh = Look { wording, dispute: dispute_at(person, place, wording) else never, model }
    if @rng.chance(0.25) {
      place.open_page = fresh
      return
    }

    fresh
  }

  standing = model.ruling_on(look.wording)
  choices = model.choices_for(look.wording)
  picked = match @rng.below(4) {
    0 => @rng.choice(wordings)
    1 => standing?.chosen()
    else => @rng.choice(choices)
  }

  chosen = picked else look.wording

  // The page would also list a circle afresh if its wordings were only in another order.
  is_current = on_the_page(look.model, look.wording) == on_the_page(model, look.wording)
    and dispute_at(person, place, look.wording)?.wordings == look.dispute.wordings
  refusal = refusal_of(
    person,
    Server.rulings.decide(Seen.of(look.dispute), [Answer { wording: chosen }], ""),
  )
  if not person.is_lead {
    expect refusal == "Only a lead can make or change a ruling."
    @happened.add(:not_a_lead)
  } else if not is_current {
    expect refusal
      == "This dispute has changed since you saw it. Have another look before you rule."
    @happened.add(:out_of_date)
  } else if not choices.has(chosen) {
    expect refusal == "Choose one of the wordings that are in dispute."
    @happened.add(:not_a_choice)
  } else {
    expect refusal is none
    place.model.decide(look.wording, chosen)
    @happened.add(match standing {
      none => if model.rulings.is_empty() { :ruled } else { :second_ruling }
      some(ruling) if ruling.chosen() == chosen => :upheld
      some(ruling) if ruling.choices.has(chosen) => :changed_back
      some(ruling) if ruling.wordings.has(chosen) => :changed
      else => if model.ruling_on(chosen) is none { :changed_to_proposal } else { :changed_spelling }
    })
  }
}

fn on_the_page(model: PlainBook, wording: Str) -> (List<Text>, List<Logged>, List<Text>?) {
  disputed = model.disputed_with(wording)
  (disputed, model.bearing_on(wording), model.ruling_on(wording)?.choices)
}

fn dispute_at(person: Person, place: Place, wording: Str) -> Dispute? {
  person.client.send(Server.entries.one(place.scope, wording))?.dispute
}

fn refusal_of(person: Person, call: ExportCall<()>) -> Text? {
  person.client.send(call) catch e { return some(e.message) }
  none
}

// ## The comparisons

fn expect_same_entries(lead: TestClient, place: Place) {
  model = place.model
  for wording in wordings {
    found = lead.send(Server.entries.one(place.scope, wording))
    is_known = model.wordings().has(wording) and model.only_proposed_for(wording).is_empty()
    expect (found is not none) == is_known
    detail = found else continue
    disputed = model.disputed_with(wording)
    listed = model.listed_under(detail.summary.wordings)
    expect detail.corrections.map(it => it.id) == listed.map(it => it.id)
    for shown in detail.corrections + detail.objections {
      logged = model.logged.first_where(it => it.id == shown.id) else never
      challenged = model.rulings
        .filter(it => it.stance_of(logged) is :challenge | :answered_challenge)
        .map(it => it.chosen())
      expect shown.challenged_elsewhere.map(it => written(it))
        == challenged.filter(it => it != recommended(detail.summary))
    }

    if disputed.is_empty() {
      expect detail.summary.answers.all(it => model.answers_for(wording).has(written([it])))
      continue
    }

    ruling = model.ruling_on(wording)
    expect detail.summary.wordings.sorted() == disputed
    expect recommended(detail.summary) == ruling?.chosen()
    expect detail.decisions.map(it => written(it.answers)) == (ruling?.choices else [])
    expect detail.choices.sorted() == model.choices_for(wording)

    // The page shows just what a decision says was seen, and that has all that a choice overrules.
    shown_ids = (detail.corrections + detail.objections).map(it => it.id)
    expect detail.dispute.correction_ids == shown_ids
    expect shown_ids.sorted() == model.bearing_on(wording).map(it => it.id).sorted()
    expect detail.corrections.map(it => it.stance) == listed.map(it => ruling?.stance_of(it))
    expect detail.corrections.map(it => it.may_withdraw)
      == listed.map(it => not model.must_keep(it))
  }
}

// Compares what the draft check is sent, and then the CSV with that.
fn expect_same_advice(reader: TestClient, places: [Place]) {
  var rows = List<Text>()
  for place in places {
    terms = reader.send(Server.book.terms(place.scope))
    expect terms.map(it => it.wording).sorted()
      == place.model.wordings().filter(it => not place.model.counts_as_chosen(it))
    for term in terms {
      advice: Advice = if term.advice is :replace(answers) {
        :replace(answers.sorted_by(it => written([it])))
      } else {
        term.advice
      }

      expect advice == fair_advice(place.model, term.wording)
      expect term.is_ruled_out == place.model.rulings.any(
        it => it.wordings.has(term.wording) and it.chosen() != term.wording
      )
      rows.append(match advice {
        :keep(answers) | :replace(answers) | :depends(answers) => answers.map(it => {
          verdict = if it.wording == term.wording { "keep" } else { "replace" }
          "{place.name},{term.wording},{verdict},{it.wording},{it.meaning else ""}"
        })
        :wait => ["{place.name},{term.wording},wait for a ruling,,"]
      })
    }
  }

  expect reader.get("/glossary.csv").body.lines()[1..].map(it => Text(it)).sorted() == rows.sorted()
}

// A wording that was only proposed gets the answers of all the disputes that it was proposed for.
fn fair_advice(model: PlainBook, wording: Text) -> Advice {
  proposed_for = model.only_proposed_for(wording)
  sources: List<Text> = if proposed_for.is_empty() { [wording] } else { proposed_for }
  answers = distinct_sorted(sources.flat_map(source => model.answers_for(source)))
  if answers.is_empty() { return :wait }
  given = answers.map(it => Answer { wording: it })
  if answers == [wording] { :keep(given) } else { :replace(given) }
}

fn expect_same_waiting(reader: TestClient, places: [Place]) {
  var expected = Set<(Scope, List<Text>, Int)>()
  for Place { scope, model, .. } in places {
    for wording in wordings {
      circle = model.circle_with(wording)
      if not circle.is_empty() { expected.add((scope, circle, 0)) }
    }

    for ruling in model.rulings {
      count = model.open_challenges(ruling)
      if count > 0 { expected.add((scope, ruling.wordings.sorted(), count)) }
    }
  }

  waiting = reader.send(Server.disputes.waiting())
  expect Set.of(waiting.map(it => (it.scope, it.wordings.sorted(), it.challenge_count))) == expected
  expect waiting.size == expected.size
  expect reader.send(Server.disputes.waiting_count()) == expected.size
}
