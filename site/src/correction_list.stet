// Corrections, drawn as a proofreader would mark them.
import avatar { Avatar }
import widgets/dialog
import widgets/relative_time { RelativeTime }
import ../../src/corrections
import ../../src/entries { ShownCorrection }
import ./answer_parts { quoted_answers }

// Draws nothing if there are none.
pub view CorrectionList(title: Str, about: Str = "", shown: List<ShownCorrection>, ...div) {
  if not shown.is_empty() {
    <div ...>
      <h2>{title}</h2>
      if about != "" { <p class="muted">{about}</p> }
      <ol class="timeline">
        for correction in shown { <CorrectionRow correction={correction}/> }
      </ol>
    </div>
  }
}

pub view Change(replaced: Str, replacement: Str) {
  <span class="change wording">
    <del dir="auto">{replaced}</del> " → " <ins dir="auto">{replacement}</ins>
  </span>
}

view CorrectionRow(correction: ShownCorrection) {
  fn withdraw() {
    detail = "“{correction.replaced}” → “{correction.replacement}” will be taken out of the book."
    if await dialog.confirm(
      "Withdraw this correction?",
      detail: detail,
      accept: "Withdraw it",
      is_destructive: true,
    ) {
      await Server.corrections.withdraw(correction.id)
    }
  }

  <li tabindex="-1">
    <Avatar name={correction.reviewer}/>
    <div>
      <p class="row">
        <Change replaced={correction.replaced} replacement={correction.replacement}/>
        if correction.stance == :challenge {
          <span class="badge warning">"Waiting for a lead"</span>
        }
        if correction.stance == :answered_challenge { <span class="badge">"Ruling upheld"</span> }
        for i, answers in correction.challenged_elsewhere key i {
          <span class="badge warning">"Challenges the ruling for {quoted_answers(answers)}"</span>
        }
      </p>
      if not correction.source_term.is_blank() {
        <p class="aside">"For “"<bdi>{correction.source_term.trim()}</bdi>"”"</p>
      }
      if not correction.reason.is_blank() { <p dir="auto">{correction.reason}</p> }
      <small class="muted">
        "{correction.reviewer} · " <RelativeTime at={correction.at} is_past={true}/>
      </small>
    </div>
    if correction.may_withdraw {
      <button
        class="ghost small"
        aria-label="Withdraw {correction.replaced} → {correction.replacement}"
        on.click={await withdraw()}
      >
        "Withdraw"
      </button>
    }
  </li>
}
