// Where a translator checks a whole draft. The book comes to the browser, so the draft stays there.
import icons { Icon }
import ../../src/book
import ../../src/labels
import ../../src/model/advice { Advice, Term }
import ../../src/model/correction { Scope }
import ./answer_parts { Answers, for_meanings }
import ./entry_parts { entry_link }
import ./label_select { ScopePicker, chosen_scope }
import ./layout { Heading, Shell }
import ./proofreading

view CheckScreen(edit client: Text = "", edit language: Text = "") at "/check" in Shell {
  live all_labels = await Server.labels.list()
  var draft = ""

  <Heading
    title="Check a draft"
    about="Paste your translation to compare it with the book. It isn't sent or saved."
  />
  <div class="halves">
    <div class="card stack">
      <ScopePicker labels={@all_labels} client={edit @client} language={edit @language}/>
      <label>
        "Your draft"
        <textarea
          class="draft"
          dir="auto"
          data-never-store=""
          spellcheck="false"
          value={edit @draft}
        ></textarea>
      </label>
    </div>
    if chosen_scope(@all_labels, @client, @language) is some(scope) and not @draft.is_blank() {
      <Check scope={scope} draft={@draft}/>
    } else {
      <div class="empty">
        <Icon name={icons.spell_check}/>
        <p>"Choose the client and the language, and paste your draft."</p>
      </div>
    }
  </div>
}

view Check(scope: Scope, draft: Text) {
  live terms = Server.book.terms(scope)

  if @terms is some(terms) {
    <Report scope={scope} draft={draft} terms={terms}/>
  } else {
    <p class="muted">"Opening the book…"</p>
  }
}

data Finding { term: Term, times: Int = 0 }

view Report(scope: Scope, draft: Text, terms: List<Term>) {
  live by_wording = Map.of(terms, term => (term.wording, term))
  live markup = proofreading.mark_up(draft, terms)
  live findings = tally(@markup.found, @by_wording)

  <div class="stack">
    <Verdict findings={@findings}/>
    <ul class="list findings">
      for finding in @findings key finding.term.wording {
        <FindingRow scope={scope} finding={finding}/>
      }
    </ul>
    <p class="card proof" dir="auto">
      for i, piece in @markup.pieces key i {
        if piece.wording is some(wording) and @by_wording.get(wording) is some(term) {
          <mark class={tone(term.advice)}>{piece.text}</mark>
        } else {
          "{piece.text}"
        }
      }
    </p>
  </div>
}

// What has to change comes first, and what's right comes last.
fn tally(matched: [Text], terms: Map<Text, Term>) -> List<Finding> {
  var found = Map<Text, Finding>()
  for wording in matched {
    term = terms.get(wording) else panic("only the book's wordings are matched")
    found.get_or_insert(wording, Finding { term }).times += 1
  }

  found.values().sorted_by(it => -proofreading.seriousness(it.term.advice))
}

table tone(advice: Advice) -> Literal {
  :replace(_) => "to-replace"
  :wait       => "to-wait"
  :depends(_) => "to-decide"
  :keep(_)    => "to-keep"
}

view Verdict(findings: List<Finding>) {
  live wrong = findings.count(it => it.term.advice is :replace(_))
  live open = findings.count(it => it.term.advice is :wait)
  live depending = findings.count(it => it.term.advice is :depends(_))
  live to_change = "{@wrong.with_noun("wording", "wordings")} to change"

  if @wrong + @open + @depending == 0 {
    <p class="alert success" role="status">"The book found nothing to change."</p>
  } else {
    <p class="alert warning" role="status">
      if @depending == 0 {
        "{@to_change}, and {@open} waiting for a ruling."
      } else {
        "{@to_change}, {@open} waiting for a ruling, and {@depending.with_noun("that depends", "that depend")} on the meaning."
      }
    </p>
  }
}

view FindingRow(scope: Scope, finding: Finding) {
  live term = finding.term

  <li>
    <p>
      <mark class="wording {tone(@term.advice)}" dir="auto">{@term.wording}</mark>
      if finding.times > 1 { <span class="muted">" ×{finding.times}"</span> }
      match @term.advice {
        :replace(answers) => <span>
          " → " <ins class="wording"><Answers answers={answers}/></ins>
        </span>
        :wait => " has no answer until a lead rules"
        :depends(answers) => <span>
          " depends on the meaning: " <ins class="wording"><Answers answers={answers}/></ins>
        </span>
        :keep(answers) => " is right{for_meanings(answers)}"
      }
    </p>
    // The draft isn't stored, so leaving this tab would lose it.
    <a href={entry_link(scope, @term.headword)} target="_blank" aria-label="Why {@term.wording}">
      "Why"
    </a>
  </li>
}
