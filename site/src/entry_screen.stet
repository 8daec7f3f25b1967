// One entry: the book's answer on top, and the corrections beneath it.
import icons { Icon }
import locale
import ../../src/entries { Detail, ShownDecision }
import ../../src/model/correction { Scope }
import ./answer_parts { Answers }
import ./circle_drawing { CircleDrawing }
import ./correction_list { CorrectionList }
import ./entry_parts { Advice, Headline, StatusBadge, place_of }
import ./layout { Shell }
import ./meaning_fields { source_terms_of }
import ./quoting { quoted }
import ./ruling_form { RulingForm }

// An entry is found by any of its wordings, so a link to a circle still works once it's ruled on.
view EntryScreen(
  client_id: Text,
  language_id: Text,
  wording: Text = "",
) at "/entries/{client_id}/{language_id}" in Shell {
  live found = await Server.entries.one(Scope { client_id, language_id }, wording)

  <EntryPage wording={wording} found={@found}/>
}

pub view EntryPage(wording: Text, found: Detail?) {
  <title>"{wording} · Corrections"</title>
  if found is some(detail) {
    <Answer detail={detail}/>
    <div class="with-aside">
      <Corrections detail={detail}/>
      <aside class="stack">
        if not detail.choices.is_empty() {
          <RulingForm
            title={
              if detail.decisions.is_empty() { "Rule on this circle" } else { "Review the ruling" }
            }
            dispute={detail.dispute}
            choices={detail.choices}
            standing={detail.summary.answers}
            shown={detail.corrections}
            source_terms={source_terms_of(detail.corrections + detail.objections)}
            key={wording}
          />
        }
        if detail.decisions.size > 1 { <History decisions={detail.decisions}/> }
        if not detail.open_to_ruling.is_empty() {
          <OpenToRuling scope={detail.summary.scope} wordings={detail.open_to_ruling}/>
        }
      </aside>
    </div>
  } else {
    <div class="empty">
      <h1>"{quoted(wording)} isn't in the book"</h1>
      <p>"Its corrections may have been moved or withdrawn."</p>
      <a href="/">"Go to the book"</a>
    </div>
  }
}

view Answer(detail: Detail) {
  live entry = detail.summary

  <div class="card answer is-{@entry.status.name}">
    <div class="stack">
      <div class="row">
        <StatusBadge entry={@entry}/><span class="muted">{place_of(@entry)}</span>
      </div>
      <h1><Headline entry={@entry}/></h1>
      <div><Advice entry={@entry}/></div>
      if detail.decisions.last() is some(latest) {
        <blockquote class="verdict">
          if not latest.reason.is_blank() { <p dir="auto">{latest.reason}</p> }
          <footer><Icon name={icons.gavel}/>{signature(latest)}</footer>
        </blockquote>
      }
    </div>
    <CircleDrawing entry={@entry}/>
  </div>
}

fn signature(decision: ShownDecision) -> Text {
  verb = match decision.verb {
    :ruled => "Ruled"
    :upheld => "Upheld"
    :changed => "Changed"
  }

  "{verb} by {decision.lead} on {locale.moment_date(decision.at)}"
}

view Corrections(detail: Detail) {
  live all = detail.corrections

  <div class="sections">
    <CorrectionList
      id="challenges"
      title="Challenges"
      about="These came later and oppose the ruling, which stands until a lead changes it."
      shown={@all.filter(it => it.stance is some(:challenge | :answered_challenge))}
    />
    <CorrectionList
      id="objections"
      title="About what's proposed"
      about="These replace a wording that the ruling could be changed to, or put one in for a source term."
      shown={detail.objections}
    />
    <CorrectionList
      id="earlier"
      title="The earlier disagreement"
      shown={@all.filter(it => it.stance == :earlier)}
    />
    <CorrectionList
      id="support"
      title="In line with the ruling"
      shown={@all.filter(it => it.stance == :support)}
    />
    <CorrectionList
      id="related"
      title="Related corrections"
      shown={@all.filter(it => it.stance == :outside)}
    />
    <CorrectionList
      id="corrections"
      title={
        if detail.summary.status is :unsettled { "The disagreement" } else { "How it got here" }
      }
      shown={@all.filter(it => it.stance is none)}
    />
  </div>
}

view OpenToRuling(scope: Scope, wordings: List<Text>) {
  <div class="card stack" id="open-to-ruling">
    <h2>"Rule without a circle"</h2>
    <p class="muted">"You can keep a wording that was replaced, or say what should replace it."</p>
    <div class="row">
      for wording in wordings {
        <a
          class="button"
          href="/entries/{scope.client_id}/{scope.language_id}/rule?wording={wording}"
        >
          <span>"Rule on “"<bdi>{wording}</bdi>"”"</span>
        </a>
      }
    </div>
  </div>
}

view History(decisions: List<ShownDecision>) {
  <div class="card stack" id="history">
    <h2>"The ruling's history"</h2>
    <ol class="list">
      for decision in decisions.reversed() {
        <li>
          <div>
            <span class="wording"><Answers answers={decision.answers}/></span>
            <small>{signature(decision)}</small>
            if not decision.reason.is_blank() { <p dir="auto">{decision.reason}</p> }
          </div>
        </li>
      }
    </ol>
  </div>
}
