// What the server saves, and the rules that it follows. Rows are held in memory, and each change is
// synced to a log on disk before the reply is sent.
import server/members
import server/saved_state
import server/store
import ../share/spelling
import ./model/chapter { Chapter }
import ./model/correction { Correction, Scope }
import ./model/ruling { Ruling }
import ./roles { Role }
import ./rules

// A form shows the message that follows each `where`.
pub type UserName = Text
  where not it.is_blank() and it.char_count() <= 100, "Enter a name of up to 100 characters."

pub type LabelKind = client | language

pub type LabelName = Text
  where not it.is_blank() and it.char_count() <= 60, "Enter a name of up to 60 characters."

// A client or a language.
pub data Label { kind: LabelKind, name: LabelName, is_archived: Bool = false }

pub fn Label.unique_name(self) -> Text { "{@kind.name} {spelling.name_key(@name)}" }

pub data LabelIndexes { name: store.Index<Text> }

// A rule keeps names apart. If this index did, a release that counts more spellings as one name
// wouldn't start on rows that have two of them.
pub LabelIndexes is store.Indexes<Text, Label> {
  fn add_keys(edit self, _id: Text, label: Label) { @name.add(label.unique_name()) }
}

pub data CorrectionIndexes { scope: store.Index<(Text, Text)> }

pub CorrectionIndexes is store.Indexes<Text, Correction> {
  fn add_keys(edit self, _id: Text, row: Correction) { @scope.add(row.scope.key()) }
}

pub data RulingIndexes { scope: store.Index<(Text, Text)> }

pub RulingIndexes is store.Indexes<Text, Ruling> {
  fn add_keys(edit self, _id: Text, row: Ruling) { @scope.add(row.scope.key()) }
}

// Everyone who is signed in may see all of these rows. Each table is by id.
pub type State {
  pub names: store.Table<Text, UserName> = store.Table(),
  pub labels: store.Table<Text, Label, store.InMemory, LabelIndexes> = store.Table(),
  pub corrections: store.Table<Text, Correction, store.InMemory, CorrectionIndexes> = store.Table(),
  pub rulings: store.Table<Text, Ruling, store.InMemory, RulingIndexes> = store.Table(),
}

pub State is store.Tables

pub fn State.label_name(self, id: Str) -> Text {
  @labels.get(id)?.name else panic("a label is never removed")
}

pub fn State.place_name(self, scope: Scope) -> Text {
  "{@label_name(scope.client_id)} · {@label_name(scope.language_id)}"
}

// The ids of the labels that have this one's kind and name.
pub fn State.namesakes(self, label: Label) -> List<Text> {
  @labels.all_with_key(it => it.name, label.unique_name()).keys()
}

pub fn State.chapter(self, scope: Scope) -> Chapter {
  // A chapter has all of its client's and language's rows, and no others.
  claim every id: Text {
    if @corrections.row(id) is some(row) { result.corrections.has(row) == (row.scope == scope) }
  }

  claim every id: Text {
    if @rulings.row(id) is some(row) { result.rulings.has(row) == (row.scope == scope) }
  }

  claim every row in result.corrections {
    any id: Text { @corrections.row(id) == row }
  }

  claim every row in result.rulings {
    any id: Text { @rulings.row(id) == row }
  }

  // The claims about advice need this.
  claim if @is_valid() { result.has_separate_rulings() }

  Chapter {
    scope,
    corrections: @corrections.all_with_key(it => it.scope, scope.key()).values(),
    rulings: @rulings_in(scope),
  }
}

pub fn State.rulings_in(self, scope: Scope) -> List<Ruling> {
  // The rules and the code both call this, so only this claim would notice a mistake in it.
  claim every id: Text {
    if @rulings.row(id) is some(row) { result.has(row) == (row.scope == scope) }
  }

  @rulings.all_with_key(it => it.scope, scope.key()).values()
}

pub spec fn State.is_put_away(self, scope: Scope) -> Bool {
  @labels.row(scope.client_id)?.is_archived == true
    or @labels.row(scope.language_id)?.is_archived == true
}

// Each ruling is under its own id, and no wording has two for a client and a language.
pub spec fn State.is_valid(self) -> Bool {
  every id: Text {
    if @rulings.row(id) is some(ruling) {
      ruling.id == id and every other_id: Text {
        if other_id != id
            and @rulings.row(other_id) is some(other)
            and other.scope == ruling.scope {
          every wording in ruling.wordings { not other.wordings.has(wording) }
        }
      }
    }
  }
}

pub proof fn a_new_book_is_valid() { claim State {}.is_valid() }

pub const database = saved_state.Database<State>.new()

// Users sign in with an email address that they've shown is theirs. Their session is in a cookie.
pub const store_options: saved_state.Options = saved_state.Options {
  members: members.Options {
    token_transport: :cookie,
    names: :confirmed_emails,
    // Any lead can demote or disable another, so that one who leaves can be removed.
    top_role: Role.lead.rank(),
  },
}

pub State is saved_state.Stored {
  keeps_members = true
  keeps_jobs = true
  staff_role = Role.lead.rank()  // The lowest rank for an export that takes `Staff`.

  // This runs after every change. If a rule is broken, nothing is saved. Each `proved require` also
  // has `stet prove` show that no mutation can break the rule above it.
  fn rules(before: State, after: State, edit tx: saved_state.Tx) {
    // A new table won't compile until it's listed here, which is the time to give it a rule.
    State { names: _, labels: _, corrections: _, rulings: _ } = after

    tx.guard_rule("only a lead can set someone else's name", rules.names_are_own(before, after, tx))

    tx.guard_rule("nobody takes a colleague's name", rules.new_names_are_distinct(before, after))
    tx.guard_rule(
      "no client or language takes another's name",
      rules.new_labels_are_distinct(before, after),
    )

    kept_labels = tx.keeps_rule(
      "reviewers add clients and languages, only leads change them, and nobody removes one",
      rules.labels_are_guarded(before, after, tx),
    )
    proved require kept_labels

    kept_logging = tx.keeps_rule(
      "only a reviewer logs a correction, in their own name, and nobody rewrites one",
      rules.corrections_are_signed(before, after, tx),
    )
    proved require kept_logging

    kept_withdrawals = tx.keeps_rule(
      "only its reviewer or a lead withdraws or moves a correction",
      rules.withdrawals_are_own(before, after, tx),
    )
    proved require kept_withdrawals

    kept_moves = tx.keeps_rule(
      "a moved correction says who moved it, when and from where",
      rules.moves_are_signed(before, after, tx),
    )
    proved require kept_moves

    tx.guard_rule(
      "a moved correction comes after every decision in its new place",
      rules.moves_come_last(before, after),
    )

    kept_rulings = tx.keeps_rule(
      "only a lead makes or changes a ruling, in their own name",
      rules.rulings_are_by_leads(before, after, tx),
    )
    proved require kept_rulings

    kept_history = tx.keeps_rule(
      "a ruling is never removed or moved, and keeps its wordings and earlier decisions",
      rules.decisions_are_kept(before, after),
    )
    proved require kept_history

    kept_disagreement = tx.keeps_rule(
      "the disagreement beneath a ruling stays",
      rules.disagreements_are_kept(before, after),
    )
    proved require kept_disagreement

    tx.guard_rule(
      "a ruling settles one whole circle or a replaced wording, and takes none from another dispute",
      rules.rulings_fit_disputes(before, after),
    )

    tx.guard_rule(
      "a ruling has at most six meanings, with different names and not all one choice",
      rules.meanings_are_distinct(before, after),
    )

    // No mutation gives a wording a second ruling. The proof doesn't rely on the guard above.
    if not tx.skips_proof {
      proved require if before.is_valid() { after.is_valid() }
    }
  }

  // A release also tests these on the rows that it starts with.
  fn invariants(before: State, after: State, edit checks: saved_state.Checks) {
    checks.guard_rule(
      "each row is filed under its id, with a real client and language",
      rules.rows_are_filed(before, after),
    )

    // At a start, `before` is empty. After that it's proved, so the rulings needn't be walked
    // again.
    checks.guard_rule(
      "a wording has at most one ruling",
      before.rulings.size() > 0 or rules.rulings_are_separate(after),
    )
    proved require if before.is_valid() and checks.have_passed() { after.is_valid() }
  }
}
