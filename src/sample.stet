// A few weeks of an invented agency's corrections, for a lead who wants to try the book.
import calls
import server/backend { Tx, User }
import ../share/answer { Answer }
import ./access
import ./model/correction { Correction, Scope }
import ./model/entry
import ./model/ruling { Decision, Ruling }
import ./state { Label, LabelKind, State }

// Each begins with how many days ago it happened.
type Event =
  | logged(days: Int, reviewer: Text, replaced: Text, replacement: Text, reason: Text)
  | ruled(days: Int, chosen: Text, reason: Text)

data Story { client: Text, language: Text, source_term: Text, events: List<Event> }

const greta = "Greta Vogel"
const jonas = "Jonas Keller"
const amir = "Amir Haddad"
const camille = "Camille Roux"
const luc = "Luc Tremblay"
const ines = "Inés Navarro"
const mateo = "Mateo Rojas"

const stories: List<Story> = [
  Story {
    client: "Nordlicht Bank",
    language: "German",
    source_term: "log in",
    events: [
      :logged(34, greta, "einloggen", "anmelden", "The style guide avoids anglicisms."),
      :logged(21, jonas, "anmelden", "einloggen", "Customers confuse it with opening an account."),
      :logged(9, greta, "einloggen", "anmelden", "Again: see the style guide, section 4."),
      :logged(2, jonas, "anmelden", "einloggen", "It has to match the button in their app."),
    ],
  },
  Story {
    client: "Maison Verte",
    language: "French",
    source_term: "email",
    events: [
      :logged(40, camille, "mail", "e-mail", "Too casual for a receipt."),
      :logged(27, luc, "e-mail", "courriel", "The shop also sells in Québec."),
      :logged(12, amir, "courriel", "mail", "Nobody in their Paris office says this."),
      :logged(5, camille, "mél", "e-mail", "That's only an abbreviation."),
    ],
  },
  Story {
    client: "Tern Air",
    language: "Spanish",
    source_term: "ticket",
    events: [
      :logged(52, ines, "boleto", "billete", "The site is for Spain."),
      :logged(45, mateo, "billete", "pasaje", "In Latin America that's a banknote."),
      :logged(38, ines, "pasaje", "billete", "Their conditions of carriage say billete."),
      :ruled(30, "billete", "Tern Air confirmed that its Spanish site only serves Spain."),
      :logged(3, mateo, "billete", "pasaje", "They start flying to Bogotá in May."),
    ],
  },
  Story {
    client: "Maison Verte",
    language: "German",
    source_term: "cart",
    events: [
      :logged(60, jonas, "Warenkorb", "Einkaufswagen", "The icon shows a trolley."),
      :logged(55, greta, "Einkaufswagen", "Warenkorb", "That's the usual word in web shops."),
      :ruled(48, "Warenkorb", "It's what shoppers expect, and it fits on the button."),
      :logged(14, jonas, "Einkaufswagen", "Warenkorb", "As ruled."),
    ],
  },
  Story {
    client: "Nordlicht Bank",
    language: "German",
    source_term: "transfer",
    events: [
      :logged(25, amir, "Transfer", "Geldtransfer", "It sounds like football."),
      :logged(18, greta, "Geldtransfer", "Überweisung", "That's the bank's own term."),
    ],
  },
  Story {
    client: "Tern Air",
    language: "German",
    source_term: "log in",
    events: [:logged(7, jonas, "anmelden", "einloggen", "Tern Air likes a casual tone.")],
  },
  Story {
    client: "Tern Air",
    language: "Spanish",
    source_term: "boarding pass",
    events: [
      :logged(16, ines, "pase de abordar", "tarjeta de embarque", "That's what's printed on it."),
    ],
  },
]

export mutation load(_: User, edit db: State, edit tx: Tx) {
  access.permit(tx.role, :load_sample)
  if db.labels.all().values().any(label => label.kind is :client) {
    fail calls.invalid("The sample can only be loaded while the book has no clients.")
  }

  for story in stories {
    invariant has_only_added(old db, db, tx.user_id)
    invariant if (old db).is_valid() { db.is_valid() }

    for event in story.events {
      invariant has_only_added(old db, db, tx.user_id)
      invariant if (old db).is_valid() { db.is_valid() }

      replay(edit db, edit tx, story, event)
    }
  }
}

fn replay(edit db: State, edit tx: Tx, story: Story, event: Event) {
  claim if (old db).is_valid() { db.is_valid() }

  scope = Scope {
    client_id: label_id(edit db, edit tx, :client, story.client),
    language_id: label_id(edit db, edit tx, :language, story.language),
  }

  id = tx.new_id()
  match event {
    :logged(days, reviewer, replaced, replacement, reason) => {
      at = tx.now - 24h * days
      db.corrections.insert(id, Correction {
        id,
        scope,
        replaced,
        replacement,
        source_term: story.source_term,
        reason,
        author: :sample(reviewer),
        at,
      })
    }
    :ruled(days, chosen, reason) => {
      circle = entry.find(db.chapter(scope), chosen) else panic("a story logs before it rules")
      :unsettled(wordings) = circle.outcome else panic("a story rules on a circle")
      answers: List<Answer> = [Answer { wording: chosen }]
      latest = Decision { id, answers, reason, lead_id: tx.user_id, at: tx.now - 24h * days }
      db.rulings.insert(id, Ruling { id, scope, wordings, latest })
    }
  }
}

fn label_id(edit db: State, edit tx: Tx, kind: LabelKind, name: Str) -> Text {
  label = Label { kind, name }
  if db.namesakes(label).first() is some(known_id) { return known_id }
  id = tx.new_id()
  db.labels.insert(id, label)
  id
}

// What the proofs of `State.rules` need to know about the loops above.
spec fn has_only_added(before: State, after: State, lead_id: Str) -> Bool {
  every id: Text {
    (before.labels.row(id) is none or after.labels.row(id) == before.labels.row(id))
      and (after.corrections.row(id) == before.corrections.row(id)
        or (before.corrections.row(id) is none
          and after.corrections.row(id) is some(logged)
          and logged.last_move is none
          and logged.author is :sample(_)))
      and (after.rulings.row(id) == before.rulings.row(id)
        or (before.rulings.row(id) is none
          and after.rulings.row(id) is some(ruling)
          and ruling.earlier.is_empty()
          and ruling.latest.lead_id == lead_id))
  }
}
