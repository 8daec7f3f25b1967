// Where a lead makes a ruling, or upholds or changes one.
import calls
import icons { Icon }
import widgets/toasts
import ../../share/answer { Answer, are_same }
import ../../src/entries { ShownCorrection }
import ../../src/rulings { Dispute }
import ./answer_parts { for_meanings }
import ./meaning_fields { MeaningFields, Row, first_rows }

// `standing` is empty if there's no ruling yet.
pub view RulingForm(
  title: Str,
  dispute: Dispute,
  choices: List<Text>,
  standing: List<Answer>,
  shown: List<ShownCorrection>,
  source_terms: List<Text>,
) {
  live decision = calls.deciding_on(dispute)
  var is_by_meaning = standing.size > 1
  var picked: Text? = none
  var rows: List<Row> = first_rows(standing, source_terms)

  live entered: List<Answer> = if @is_by_meaning {
    @rows.filter_map(row => row.answer())
  } else {
    [@picked].filter_map(it => it.map(wording => Answer { wording }))
  }

  <form
    class="card"
    on.submit={
      await Server.rulings.decide(@decision.seen, form)
      form.reset()
      @picked = none
      toasts.show("The book now gives your ruling.", kind: :success)
    }
  >
    <h2>{title}</h2>
    <div class="segmented" role="group" aria-label="How to rule">
      <button type="button" aria-pressed={not @is_by_meaning} on.click={@is_by_meaning = false}>
        "One answer"
      </button>
      <button
        type="button"
        aria-pressed={@is_by_meaning}
        on.click={(@is_by_meaning, @picked) = (true, none)}
      >
        "By meaning"
      </button>
    </div>
    if @is_by_meaning {
      <MeaningFields rows={edit @rows} choices={choices} source_terms={source_terms}/>
    } else {
      <fieldset name="answers[0].wording" class="choices">
        <legend>"Which wording should everyone use?"</legend>
        for wording in choices {
          own = standing.filter(it => it.wording == wording)
          <label class="choice">
            <input
              type="radio"
              name="answers[0].wording"
              value={wording}
              aria-label={wording}
              required
              on.change={@picked = wording}
            />
            <span>
              <bdi class="wording">{wording}</bdi><small>{backing(shown, wording)}</small>
            </span>
            if not own.is_empty() {
              <span class="badge success">"Stands{for_meanings(own)}"</span>
            }
          </label>
        }
      </fieldset>
    }
    <div>
      <label>"Why (optional)" <textarea name="reason" rows="2" dir="auto"></textarea></label>
    </div>
    <button class="primary"><Icon name={icons.gavel}/>{button_title(standing, @entered)}</button>
  </form>
}

fn button_title(standing: [Answer], entered: [Answer]) -> Text {
  if standing.is_empty() { return "Make the ruling" }
  if entered.is_empty() { return "Uphold or change" }
  if are_same(entered, standing) { "Uphold the ruling" } else { "Change the ruling" }
}

fn backing(shown: [ShownCorrection], wording: Str) -> Text {
  reviewers = shown.filter(it => it.replacement == wording).map(it => it.reviewer)
  if reviewers.is_empty() { return "Nobody has put it in" }
  times = if reviewers.size == 1 { "once" } else { "{reviewers.size} times" }
  "Put in {times}, by {Set.of(reviewers).keys().join(", ")}"
}
