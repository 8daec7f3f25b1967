// Where a lead rules on a circle, or upholds or changes a ruling.
import calls
import icons { Icon }
import widgets/toasts
import ../../src/entries { Detail }
import ../../src/rulings

pub view RulingForm(detail: Detail) {
  live decision = calls.deciding_on(detail.dispute)
  live standing = detail.summary.answers.first()?.wording
  var picked: Text? = none

  <form
    class="card"
    on.submit={
      await Server.rulings.decide(@decision.seen, form)
      form.reset()
      @picked = none
      toasts.show("The book now gives your ruling.", kind: :success)
    }
  >
    <h2>
      if @standing is none { "Rule on this circle" } else { "Review the ruling" }
    </h2>
    <fieldset name="answers[0].wording" class="choices">
      <legend>"Which wording should everyone use?"</legend>
      for wording in detail.choices {
        <label class="choice">
          <input
            type="radio"
            name="answers[0].wording"
            value={wording}
            aria-label={wording}
            required
            on.change={@picked = wording}
          />
          <span><bdi class="wording">{wording}</bdi><small>{backing(detail, wording)}</small></span>
          if @standing == wording { <span class="badge success">"Stands"</span> }
        </label>
      }
    </fieldset>
    <div>
      <label>"Why (optional)" <textarea name="reason" rows="2" dir="auto"></textarea></label>
    </div>
    <button class="primary"><Icon name={icons.gavel}/>{button_title(@standing, @picked)}</button>
  </form>
}

fn button_title(standing: Text?, picked: Text?) -> Text {
  if standing is none { return "Make the ruling" }
  if picked is none { return "Uphold or change" }
  if picked == standing { "Uphold the ruling" } else { "Change the ruling" }
}

fn backing(detail: Detail, wording: Str) -> Text {
  reviewers = detail.corrections.filter(it => it.replacement == wording).map(it => it.reviewer)
  times = if reviewers.size == 1 { "once" } else { "{reviewers.size} times" }
  "Put in {times}, by {Set.of(reviewers).keys().join(", ")}"
}
