// Corrections, drawn as a proofreader would mark them.
import avatar { Avatar }
import locale
import widgets/dialog
import widgets/relative_time { RelativeTime }
import ../../src/corrections
import ../../src/entries { ShownCorrection }
import ./answer_parts { quoted_answers }
import ./move_dialog { Sighting }
import ./quoting { quoted }

// Draws nothing if there are none.
pub view CorrectionList(title: Str, about: Str = "", shown: List<ShownCorrection>, ...div) {
  if not shown.is_empty() {
    <div ...>
      <h2>{title}</h2>
      if about != "" { <p class="muted">{about}</p> }
      <ol class="timeline">
        for correction in shown { <CorrectionRow correction={correction}/> }
      </ol>
    </div>
  }
}

pub view Change(replaced: Str, replacement: Str) {
  <span class="change wording">
    <del dir="auto">{replaced}</del> " → " <ins dir="auto">{replacement}</ins>
  </span>
}

pub view MoveOrWithdraw(shown: Sighting) {
  fn withdraw(take seen: Sighting) {
    detail = "{quoted(seen.replaced)} → {quoted(seen.replacement)} will be taken out of the book."
    if await dialog.confirm(
      "Withdraw this correction?",
      detail: detail,
      accept: "Withdraw it",
      is_destructive: true,
    ) {
      await Server.corrections.withdraw(seen.id, seen.move_id)
    }
  }

  change = "{shown.replaced} → {shown.replacement}"

  <span class="actions">
    <button class="ghost small" aria-label="Move {change}" on.click={move_dialog.open(shown)}>
      "Move"
    </button>
    <button class="ghost small" aria-label="Withdraw {change}" on.click={await withdraw(shown)}>
      "Withdraw"
    </button>
  </span>
}

view CorrectionRow(correction: ShownCorrection) {
  <li tabindex="-1">
    <Avatar name={correction.reviewer}/>
    <div>
      <p class="row">
        <Change replaced={correction.replaced} replacement={correction.replacement}/>
        if correction.stance == :challenge {
          <span class="badge warning">"Waiting for a lead"</span>
        }
        if correction.stance == :answered_challenge { <span class="badge">"Ruling upheld"</span> }
        for i, answers in correction.challenged_elsewhere key i {
          <span class="badge warning">"Challenges the ruling for {quoted_answers(answers)}"</span>
        }
      </p>
      if not correction.source_term.is_blank() {
        <p class="aside">"For “"<bdi>{correction.source_term.trim()}</bdi>"”"</p>
      }
      if not correction.reason.is_blank() { <p dir="auto">{correction.reason}</p> }
      <small class="muted">
        "{correction.reviewer} · " <RelativeTime at={correction.at} is_past={true}/>
      </small>
      if correction.last_move is some(move) {
        <small class="muted moved">
          "Moved from {move.origin} by {move.mover} on {locale.moment_date(move.at)}"
        </small>
      }
    </div>
    if correction.may_withdraw {
      <MoveOrWithdraw
        shown={Sighting {
          id: correction.id,
          move_id: correction.last_move?.id,
          scope: correction.scope,
          replaced: correction.replaced,
          replacement: correction.replacement,
          source_term: correction.source_term,
        }}
      />
    }
  </li>
}
