// Plays whole histories on the real server and on a plain model, and compares them after each step.
import calls { ExportCall, Seen }
import random { Rng }
import server/scenarios { TestClient, kill, move_clock, start }
import ../share/answer { Answer, Meaning }
import ./agency { Agency }
import ./book
import ./corrections { Proposal }
import ./disputes
import ./entries { ShownCorrection }
import ./main { play }
import ./model/advice { Advice }
import ./model/correction { Scope }
import ./people { invited }
import ./plain_book { Logged, PlainBook, distinct_sorted, fault_in, in_order, is_alike }
import ./rulings { Dispute }

with scenarios

test "the server agrees with a plain book, through any history" (seed: u64) {
  set_time_limit(3m)
  play(() => { _ = play_history(seed, 70) })
}

// This also shows that the steps which are drawn get far enough to be worth comparing.
test "one long history has everything that can happen" {
  set_time_limit(3m)
  play(() => {
    happened = play_history(11, 450)
    expect Event.all.filter(event => not happened.has(event)) == []
  })
}

type Event =
  | held_back_by_spelling
  | withdrawn
  | not_their_own
  | kept_by_ruling
  | moved
  | moved_and_respelled
  | moved_in_as_challenge
  | not_theirs_to_move
  | held_in_place
  | moved_nowhere
  | moved_since_seen
  | ruled
  | ruled_without_circle
  | second_ruling
  | by_meaning
  | upheld_in_another_order
  | bad_meanings
  | upheld
  | changed
  | changed_back
  | changed_to_proposal
  | changed_spelling
  | not_a_lead
  | not_a_choice
  | out_of_date
  | challenged
  | challenged_by_spelling
  | challenge_answered
  | challenged_for_a_meaning
  | narrowed
  | depends
  | right_for_its_meaning
  | restarted

// Every client and language uses the same few wordings, so any mix-up between them shows. Four of
// them have several spellings.
const wordings: List<Text> = [
  "a's", "A's", "a’s", "b", "B", "c", "C", "dß", "DSS", "e", "f", "g", "h",
]

// Source terms and the names of meanings are both drawn from these.
const meanings: List<Meaning> = ["map", "Map", "ticket", "pass"]

data Person { name: Text, client: TestClient, is_lead: Bool = false }

// `name` is how the CSV begins this client's and language's rows.
data Place { name: Text, scope: Scope, model: PlainBook = PlainBook {}, open_page: Look? = none }

// What a lead's page had, and what the model had at that time.
data Look { wording: Text, dispute: Dispute, model: PlainBook }

data History {
  rng: Rng,
  people: List<Person>,
  places: List<Place>,
  logged_count: Int = 0,
  before_moves: List<Logged> = [],  // as a page that was left open would have them
  happened: Set<Event> = Set(),
}

fn play_history(seed: u64, step_count: Int) -> Set<Event> {
  team = Agency()
  var history = History {
    rng: random.new(seed),
    people: [
      Person { name: "lead", client: team.lead, is_lead: true },
      Person { name: "max", client: invited("max", :lead).0, is_lead: true },
      Person { name: "ann", client: team.ann },
      Person { name: "bo", client: team.bo },
    ],
    places: [
      Place { name: "Acme,English", scope: team.scope },
      Place { name: "Zenith,English", scope: team.with_client("Zenith").scope },
      Place { name: "Acme,German", scope: team.with_language("German").scope },
    ],
  }

  reader = invited("tom").0
  for _ in 0..step_count {
    // Most steps are in the first place, so that even a short history gets far there.
    at = history.rng.weighted([4.0, 1.0, 1.0]) else never
    history.take_step(at)
    expect_same_entries(team.lead, history.places[at])
    expect_same_advice(reader, history.places)
    expect_same_waiting(reader, history.places)
  }

  for place in history.places { expect_same_entries(team.lead, place) }
  history.happened
}

// ## The steps

fn History.take_step(edit self, at: Int) {
  person = @rng.choice(@people) else never
  match @rng.below(47) {
    0..=17 => @log(at, person)
    18..=24 => @withdraw(at, person)
    25..=37 => @decide(at, person)
    38..=43 => @move(at, person)
    44 => @move_too_late(at)
    45 => move_clock(-1h)
    else => {
      kill()
      start([])
      @happened.add(:restarted)
    }
  }

  model = copy @places[at].model
  if model.wordings().any(it => model.is_held_back(it) and model.circle_with(it).is_empty()) {
    @happened.add(:held_back_by_spelling)
  }

  for ruling in model.rulings {
    stances = model.logged.map(it => ruling.stance_of(it))
    if stances.has(:challenge) { @happened.add(:challenged) }
    if stances.has(:answered_challenge) { @happened.add(:challenge_answered) }
    if model.logged.any(
      it => ruling.stance_of(it) is :challenge and ruling.meant_by(it) is not none
    ) {
      @happened.add(:challenged_for_a_meaning)
    }

    if ruling.answers().size > 1 {
      for answer in ruling.answers() {
        @happened.add(
          if ruling.depends(answer.wording) { :depends } else { :right_for_its_meaning }
        )
      }

      for wording in wordings {
        given = model.answers_for(wording)
        if 0 < ruling.answers().count(it => given.has(it)) < ruling.answers().size {
          @happened.add(:narrowed)
        }
      }
    }

    respelled = model.logged.filter(
      it => not ruling.wordings.has(it.replaced) and not ruling.wordings.has(it.replacement)
    )
    if respelled.any(it => ruling.stance_of(it) is :challenge) {
      @happened.add(:challenged_by_spelling)
    }
  }
}

fn History.log(edit self, at: Int, person: Person) {
  edit place = @places[at]
  [first, second] = @rng.sample(wordings, 2) else never
  (replaced, replacement) = match @rng.choice(place.model.logged) {
    some(undone) if @rng.chance(0.3) => (undone.replacement, undone.replaced)
    // A choice is only simply right if nobody has replaced it, so this one is spared.
    _ if first == "h" => (second, first)
    else => (first, second)
  }

  source_term = if @rng.chance(0.4) { "" } else { Text(@rng.choice(meanings) else never) }
  proposal = Proposal { replaced, replacement, source_term, keeps_spelling: true }
  preview = person.client.send(Server.corrections.preview(place.scope, proposal)) else never
  id = person.client.send(Server.corrections.log(place.scope, proposal))
  @logged_count += 1
  logged = Logged {
    id,
    number: @logged_count,
    author: person.name,
    replaced,
    replacement,
    source_term,
  }

  place.model.logged.push(logged)
  expect (preview.effect is :challenges(_))
    == place.model.rulings.any(it => it.stance_of(logged) is :challenge)
}

fn History.withdraw(edit self, at: Int, person: Person) {
  edit model = @places[at].model
  logged = @rng.choice(model.logged) else return
  refusal = refusal_of(person, Server.corrections.withdraw(logged.id, logged.move_id))
  if not person.is_lead and logged.author != person.name {
    expect refusal == "Only the reviewer who logged a correction, or a lead, can withdraw it."
    @happened.add(:not_their_own)
  } else if model.must_keep(logged) {
    expect refusal == "A ruling rests on this correction, so it stays in the book."
    @happened.add(:kept_by_ruling)
  } else {
    expect refusal is none
    model.logged.retain(it => it != logged)
    @happened.add(:withdrawn)
  }
}

// Moves a correction into this place or out of it.
fn History.move(edit self, at: Int, person: Person) {
  other = if @rng.chance(0.1) { at } else { (at + 1 + @rng.below(2)) % @places.size }
  (from, to) = if @rng.chance(0.5) { (at, other) } else { (other, at) }
  logged = copy (@rng.choice(@places[from].model.logged) else return)
  (scope, keeps_spelling) = (copy @places[to].scope, @rng.chance(0.5))

  // The move has to do what logging it there would.
  Logged { replaced, replacement, source_term, .. } = logged
  proposal = Proposal { replaced, replacement, source_term, keeps_spelling }
  preview = person.client.send(Server.corrections.preview(scope, proposal)) else never
  refusal =
    refusal_of(person, Server.corrections.move(logged.id, logged.move_id, scope, keeps_spelling))
  if not person.is_lead and logged.author != person.name {
    expect refusal == "Only the reviewer who logged a correction, or a lead, can move it."
    @happened.add(:not_theirs_to_move)
  } else if @places[from].model.must_keep(logged) {
    expect refusal == "A ruling rests on this correction, so it stays where it is."
    @happened.add(:held_in_place)
  } else if from == to {
    expect refusal == "It's already under {@places[to].name.replace(",", " · ")}."
    @happened.add(:moved_nowhere)
  } else {
    expect refusal is none
    found = person.client.send(Server.entries.one(scope, preview.replaced)) else never
    shown = found.corrections.first_where(it => it.id == logged.id) else never
    expect (shown.replaced, shown.replacement) == (preview.replaced, preview.replacement)
    expect shown.last_move?.origin == @places[from].name.replace(",", " · ")
    move_id = shown.last_move?.id
    moved = Logged {
      ..logged,
      replaced: preview.replaced,
      replacement: preview.replacement,
      move_id,
    }

    @places[from].model.logged.retain(it => it != logged)
    @places[to].model.logged.push(moved)
    @places[to].model.logged.sort_by(it => it.number)
    @before_moves.push(logged)
    is_challenge = @places[to].model.rulings.any(it => it.stance_of(moved) is :challenge)
    expect (preview.effect is :challenges(_)) == is_challenge
    @happened.add(if preview.is_respelled { :moved_and_respelled } else { :moved })
    if is_challenge { @happened.add(:moved_in_as_challenge) }
    expect_same_entries(@people[0].client, @places[other])
  }
}

fn History.move_too_late(edit self, at: Int) {
  seen = @rng.choice(@before_moves) else return
  call = Server.corrections.move(seen.id, seen.move_id, @places[at].scope, true)
  expect refusal_of(@people[0], call)
    == match @places.first_where(it => it.model.logged.any(logged => logged.id == seen.id)) {
      some(place) => "That correction has been moved since you saw it. It's now under {place.name.replace(",", " · ")}."
      none => "That correction has already been withdrawn."
    }

  @happened.add(:moved_since_seen)
}

// Someone opens a dispute, and either decides at once or leaves the page open for a later step.
fn History.decide(edit self, at: Int, person: Person) {
  edit place = @places[at]
  (model, lead) = (copy place.model, copy @people[0].client)
  may_skip_circle = @rng.chance(0.25)
  disputed = model.wordings().filter(
    it => not model.disputed_with(it).is_empty()
      or (may_skip_circle and model.is_open_to_ruling(it))
  )
  look = place.open_page.take() else {
    wording = @rng.choice(disputed) else return
    fresh = Look { wording, dispute: dispute_at(lead, place, wording) else never, model }
    if @rng.chance(0.25) {
      place.open_page = fresh
      return
    }

    fresh
  }

  standing = model.ruling_on(look.wording)
  choices = model.choices_for(look.wording)
  respelled =
    choices.filter(it => model.ruling_on(it) is some(ruling) and not ruling.wordings.has(it))
  answers = match standing {
    some(ruling) if @rng.chance(0.3) => ruling.answers().reversed()
    some(ruling) if @rng.chance(0.2) => ruling.choices[0]
    // A proposal that respells one of the ruling's wordings is rare, so it's often taken up.
    some(_) if not respelled.is_empty() and @rng.chance(0.5) => drawn_answers(edit @rng, respelled)
    else => drawn_answers(edit @rng, choices)
  }

  // The page would also list a circle afresh if its wordings were only in another order.
  is_current = on_the_page(look.model, look.wording) == on_the_page(model, look.wording)
    and dispute_at(lead, place, look.wording)?.wordings == look.dispute.wordings
  refusal = refusal_of(person, Server.rulings.decide(Seen.of(look.dispute), answers, ""))
  if not person.is_lead {
    expect refusal == "Only a lead can make or change a ruling."
    @happened.add(:not_a_lead)
  } else if not is_current {
    expect refusal
      == "This dispute has changed since you saw it. Have another look before you rule."
    @happened.add(:out_of_date)
  } else if not answers.all(it => choices.has(it.wording)) {
    expect refusal == "Choose one of the wordings that are in dispute."
    @happened.add(:not_a_choice)
  } else if fault_in(answers) is some(fault) {
    expect refusal == fault
    @happened.add(:bad_meanings)
  } else {
    expect refusal is none
    place.model.decide(look.wording, answers)
    if answers.size > 1 { @happened.add(:by_meaning) }
    @happened.add(match standing {
      none if model.is_open_to_ruling(look.wording) => :ruled_without_circle
      none => if model.rulings.is_empty() { :ruled } else { :second_ruling }
      some(ruling) if ruling.answers() == answers => :upheld
      some(ruling) if ruling.answers() == answers.reversed() => :upheld_in_another_order
      some(ruling) if ruling.choices.has(answers) => :changed_back
      some(ruling) if answers.all(it => ruling.wordings.has(it.wording)) => :changed
      _ if answers.any(it => model.ruling_on(it.wording) is none) => :changed_to_proposal
      else => :changed_spelling
    })
  }
}

fn drawn_answers(edit rng: Rng, choices: [Text]) -> List<Answer> {
  from: List<Text> = if choices.is_empty() or rng.chance(0.15) { wordings } else { choices }
  if rng.chance(0.4) { return [Answer { wording: rng.choice(from) else never }] }
  var answers = List<Answer>()
  for meaning in rng.sample(meanings, 2 + rng.below(2)) {
    answers.push(Answer { wording: rng.choice(from) else never, meaning })
  }

  answers
}

fn on_the_page(model: PlainBook, wording: Str) -> (List<Text>, List<Logged>, List<List<Answer>>?) {
  disputed = if model.is_open_to_ruling(wording) {
    model.choices_for(wording)
  } else {
    model.disputed_with(wording)
  }

  (disputed, model.bearing_on(wording), model.ruling_on(wording)?.choices)
}

fn dispute_at(lead: TestClient, place: Place, wording: Str) -> Dispute? {
  if lead.send(Server.entries.opening(place.scope, wording)) is some(opening) {
    return opening.dispute
  }

  lead.send(Server.entries.one(place.scope, wording))?.dispute
}

fn refusal_of(person: Person, call: ExportCall<()>) -> Text? {
  person.client.send(call) catch e { return some(e.message) }
  none
}

// ## The comparisons

fn expect_same_entries(lead: TestClient, place: Place) {
  model = place.model
  for wording in wordings {
    expect_same_opening(lead, place, wording)
    found = lead.send(Server.entries.one(place.scope, wording))
    expect (found is not none) == model.wordings().any(it => is_alike(it, wording))
    detail = found else continue
    sides = detail.corrections.flat_map(it => [Text(it.replaced), Text(it.replacement)])
    if not model.wordings().has(wording) {
      expect sides.any(it => is_alike(it, wording))
      continue
    }

    expect sides.has(wording)
    disputed = model.disputed_with(wording)
    listed = model.listed_under(detail.summary.wordings)
    expect detail.corrections.map(it => it.id) == listed.map(it => it.id)
    replaced = distinct_sorted((detail.corrections + detail.objections).map(it => it.replaced))
    expect detail.open_to_ruling.sorted() == replaced.filter(it => model.is_open_to_ruling(it))
    for other in detail.summary.leading_in {
      given = detail.summary.narrowed.first_where(it => it.wording == other)?.answers
        else detail.summary.answers
      expect given == detail.summary.answers.filter(it => model.answers_for(other).has(it))
    }

    for shown in detail.corrections + detail.objections {
      logged = model.logged.first_where(it => it.id == shown.id) else never
      challenged = model.rulings
        .filter(it => it.stance_of(logged) is :challenge | :answered_challenge)
        .map(it => it.answers())
      expect shown.challenged_elsewhere == challenged.filter(it => it != detail.summary.answers)
    }

    if disputed.is_empty() {
      given = detail.summary.narrowed.first_where(it => it.wording == wording)?.answers
        else detail.summary.answers
      proposed_for = model.only_proposed_for(wording)
      if proposed_for.is_empty() {
        expect given.all(it => model.answers_for(wording).has(it))
      } else {
        expect proposed_for.any(it => given == model.answers_for(it))
      }

      continue
    }

    ruling = model.ruling_on(wording)
    expect detail.summary.wordings.sorted() == disputed
    expect detail.summary.answers == (ruling?.answers() else [])
    expect detail.decisions.map(it => it.answers) == (ruling?.choices else [])
    expect detail.choices.sorted() == model.choices_for(wording)

    // The page shows just what a decision says was seen, and that has all that a choice overrules.
    shown_ids = (detail.corrections + detail.objections).map(it => it.id)
    expect detail.dispute.arrival_ids == arrival_ids(detail.corrections + detail.objections)
    expect shown_ids.sorted() == model.bearing_on(wording).map(it => it.id).sorted()
    expect detail.corrections.map(it => it.stance) == listed.map(it => ruling?.stance_of(it))
    expect detail.corrections.map(it => it.may_withdraw)
      == listed.map(it => not model.must_keep(it))
  }
}

fn arrival_ids(shown: [ShownCorrection]) -> List<Text> {
  shown.map(it => it.last_move?.id else it.id)
}

fn expect_same_opening(lead: TestClient, place: Place, wording: Str) {
  found = lead.send(Server.entries.opening(place.scope, wording))
  expect (found is not none) == place.model.is_open_to_ruling(wording)
  opening = found else return
  expect opening.dispute.wordings.sorted() == place.model.choices_for(wording)
  shown_ids = opening.corrections.map(it => it.id)
  expect opening.dispute.arrival_ids == arrival_ids(opening.corrections)
  expect shown_ids == place.model.bearing_on(wording).map(it => it.id)
}

// Compares what the draft check is sent, and then the CSV with that.
fn expect_same_advice(reader: TestClient, places: [Place]) {
  var rows = List<Text>()
  for place in places {
    terms = reader.send(Server.book.terms(place.scope))
    expect terms.map(it => it.wording).sorted()
      == place.model.wordings().filter(it => not place.model.counts_as_chosen(it))
    for term in terms {
      advice: Advice = if term.advice is :replace(answers) {
        :replace(in_order(answers))
      } else {
        term.advice
      }

      expect advice == fair_advice(place.model, term.wording)
      expect term.is_ruled_out == place.model.rulings.any(
        it => it.wordings.has(term.wording) and not it.chose(term.wording)
      )
      rows.append(match advice {
        :keep(answers) | :replace(answers) | :depends(answers) => answers.map(it => {
          verdict = if it.wording == term.wording { "keep" } else { "replace" }
          "{place.name},{term.wording},{verdict},{it.wording},{it.meaning else ""}"
        })
        :wait => ["{place.name},{term.wording},wait for a ruling,,"]
      })
    }
  }

  expect reader.get("/glossary.csv").body.lines()[1..].map(it => Text(it)).sorted() == rows.sorted()
}

// A wording that was only proposed gets the answers of all the disputes that it was proposed for.
fn fair_advice(model: PlainBook, wording: Text) -> Advice {
  if model.ruling_on(wording) is some(ruling) and ruling.chose(wording) {
    if ruling.depends(wording) { return :depends(ruling.answers()) }
    return :keep(ruling.answers().filter(it => it.wording == wording))
  }

  proposed_for = model.only_proposed_for(wording)
  sources: List<Text> = if proposed_for.is_empty() { [wording] } else { proposed_for }
  answers = in_order(Set.of(sources.flat_map(source => model.answers_for(source))).keys())
  if answers.is_empty() { return :wait }
  if answers == [Answer { wording }] { :keep(answers) } else { :replace(answers) }
}

fn expect_same_waiting(reader: TestClient, places: [Place]) {
  var expected = Set<(Scope, List<Text>, Int)>()
  for Place { scope, model, .. } in places {
    for wording in wordings {
      circle = model.circle_with(wording)
      if not circle.is_empty() { expected.add((scope, circle, 0)) }
    }

    for ruling in model.rulings {
      count = model.open_challenges(ruling)
      if count > 0 { expected.add((scope, ruling.wordings.sorted(), count)) }
    }
  }

  waiting = reader.send(Server.disputes.waiting())
  expect Set.of(waiting.map(it => (it.scope, it.wordings.sorted(), it.challenge_count))) == expected
  expect waiting.size == expected.size
  expect reader.send(Server.disputes.waiting_count()) == expected.size
}
