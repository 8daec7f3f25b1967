// The form for one correction, which says what it would do as it's typed.
import calls
import locale
import widgets/combobox { Combobox }
import widgets/toasts
import ../../src/corrections { Proposal }
import ../../src/model/correction { Reason, Scope, SourceTerm, Wording }
import ../../src/model/effect { Effect }
import ./answer_parts { quoted_answers }
import ./layout { Field }
import ./quoting { quoted }

// Just the form's named fields. If it read one that it lacks, Stet would take that to be on its
// way, and refuse the form whenever a query is loading.
data Typed { replaced: Wording, replacement: Wording, source_term: SourceTerm, reason: Reason }

pub view CorrectionForm(scope: Scope?) {
  var replaced = ""
  var replacement = ""
  var source_term = ""
  var keeps_spelling = false

  fn log(typed: Typed) {
    chosen = scope else fail calls.invalid("Choose a client and a language first.")
    _ = await Server.corrections.log(chosen, Proposal {
      replaced: typed.replaced,
      replacement: typed.replacement,
      source_term: typed.source_term,
      reason: typed.reason,
      keeps_spelling: @keeps_spelling,
    })

    (@replaced, @replacement, @source_term, @keeps_spelling) = ("", "", "", false)
    toasts.show("Your correction is in the book.", kind: :success)
  }

  <form
    on.submit={
      // allow(unchecked-edit): this only adds a correction, and the book just suggests wordings.
      await log(form)
      form.reset()
      Window.focus("replaced")
    }
  >
    <div class="fields">
      <WordingField label="You replaced" name="replaced" scope={scope} text={edit @replaced}/>
      <WordingField label="With" name="replacement" scope={scope} text={edit @replacement}/>
    </div>
    if scope is some(chosen)
        and Wording.of(@replaced) is some(taken_out)
        and Wording.of(@replacement) is some(put_in)
        and SourceTerm.of(@source_term) is some(term) {
      <Forecast
        scope={chosen}
        replaced={taken_out}
        replacement={put_in}
        source_term={term}
        keeps_spelling={edit @keeps_spelling}
      />
    }
    <SourceTermField
      scope={scope}
      replaced={@replaced}
      replacement={@replacement}
      text={edit @source_term}
    />
    <div>
      <label>"Why (optional)" <textarea name="reason" rows="2" dir="auto"></textarea></label>
    </div>
    <button class="primary">"Log correction"</button>
  </form>
}

view WordingField(label: Str, name: Literal, scope: Scope?, edit text: Text) {
  live suggestions = Server.corrections.suggest(scope, @text)
  live kept = calls.keep_previous(@suggestions)

  <div>
    <label>
      {label}
      <Combobox
        id={name}
        name={name}
        class="wording"
        dir="auto"
        required
        no_options=""
        text={@text}
        options={@kept.value else []}
        on.input={@text = value}
        on.pick={@text = value}
      >
        view row(wording) { <bdi>{wording}</bdi> }
      </Combobox>
    </label>
  </div>
}

view SourceTermField(scope: Scope?, replaced: Text, replacement: Text, edit text: Text) {
  live latest = Server.corrections.meanings(scope, replaced, replacement)
  live kept = calls.keep_previous(@latest)
  live meanings = @kept.value else []

  <div>
    <Field
      label="Source term (optional)"
      name="source_term"
      dir="auto"
      autocomplete="off"
      placeholder="What it translates, so that people can search for that too"
      value={edit @text}
    />
    if not @meanings.is_empty() {
      <div class="row meanings" role="group" aria-label="Ruled meanings">
        <small class="muted">"A lead has ruled by meaning:"</small>
        for name in @meanings {
          <button type="button" class="small" on.click={@text = name}><bdi>{name}</bdi></button>
        }
      </div>
    }
  </div>
}

// What logging a correction would do, which is also what moving it there would.
pub view Forecast(
  scope: Scope,
  replaced: Wording,
  replacement: Wording,
  source_term: SourceTerm,
  edit keeps_spelling: Bool,
  is_move: Bool = false,
) {
  live latest = Server.corrections.preview(scope, Proposal {
    replaced,
    replacement,
    source_term,
    keeps_spelling: @keeps_spelling,
  })

  live kept = calls.keep_previous(@latest)

  (verb, whose) = if is_move { ("saved", "its") } else { ("logged", "my") }

  <div class="stack forecast" role="status">
    if @kept.value is some(some(preview)) {
      <EffectNotice effect={preview.effect}/>
      if preview.is_respelled {
        <p class="muted">
          "To match the book's spelling, this will be {verb} as {quoted(preview.replaced)} → {quoted(preview.replacement)}."
        </p>
      }
      if preview.is_respelled or @keeps_spelling {
        <label>
          <input type="checkbox" checked={edit @keeps_spelling}/>
          "Keep {whose} spelling, since it's a different wording"
        </label>
      }
    }
  </div>
}

view EffectNotice(effect: Effect) {
  match effect {
    :ordinary => {}
    :closes_circle(wordings) => <p class="alert danger">
      "This closes a circle. The book won't recommend {any_of(wordings)} until a lead rules."
    </p>
    :touches_circle(wordings) => <p class="alert warning">
      "Reviewers already disagree over {any_of(wordings)}. The lead will see this when they rule."
    </p>
    :challenges(answers) => <p class="alert warning">
      "A lead chose {quoted_answers(answers)}. This will be shown as a challenge, and the ruling stands."
    </p>
    :follows_ruling => <p class="alert success">"This is in line with a ruling."</p>
    :depends_on_meaning(answers) => <p class="alert">
      "A lead chose {quoted_answers(answers)}. If you mean one of those, give it as the source term."
    </p>
  }
}

fn any_of(wordings: [Text]) -> Text {
  locale.list(wordings.map(wording => quoted(wording)), :disjunction)
}
