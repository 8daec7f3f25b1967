// The pieces that an entry is drawn from, wherever it appears.
import icons { Icon }
import ../../share/answer { have_wording }
import ../../src/model/correction { Scope }
import ../../src/summary { Status, Summary }
import ./answer_parts { Answers }
import ./quoting { quoted }

pub fn entry_link(scope: Scope, wording: Str) -> Href {
  "/entries/{scope.client_id}/{scope.language_id}?wording={wording}"
}

pub view StatusBadge(entry: Summary) {
  match entry.status {
    :unsettled => <span class="badge danger">
      <Icon name={icons.refresh_cw}/>"Unsettled circle"
    </span>
    :challenged => <span class="badge warning">
      <Icon name={icons.flag}/>
      "Ruled, with {entry.challenge_count.with_noun("challenge", "challenges")}"
    </span>
    :ruled => <span class="badge success"><Icon name={icons.gavel}/>"Ruled"</span>
    :agreed => <span class="badge"><Icon name={icons.check}/>"Advised"</span>
  }
}

// The book's answer. Wordings can be in any script, so each is kept in its own direction.
pub view Headline(entry: Summary) {
  if not entry.answers.is_empty() {
    <span class="lead-in">"Use "</span><Answers answers={entry.answers}/>
  } else {
    for i, wording in entry.wordings key i {
      if i > 0 { <span class="lead-in">" or "</span> }
      <bdi class="in-dispute">{wording}</bdi>
    }
    <span class="lead-in">"?"</span>
  }
}

// The sentences that go under a headline.
pub view Advice(entry: Summary) {
  live narrowed = Set.of(entry.narrowed.map(it => it.wording))
  live rejected = entry.wordings.filter(wording => not have_wording(entry.answers, wording))
    + entry.misspellings
    + entry.leading_in.filter(wording => not @narrowed.has(wording))

  if entry.status is :unsettled {
    <p class="advice">
      "None of these is recommended until a lead rules."
      if not entry.leading_in.is_empty() {
        " Also corrected: " <Struck wordings={entry.leading_in}/>
      }
    </p>
  } else if not @rejected.is_empty() {
    <p class="advice">"Instead of " <Struck wordings={@rejected}/></p>
  }
  for it in entry.narrowed {
    <p class="advice">
      "Instead of " <Struck wordings={[it.wording]}/> ", only "
      <ins class="wording"><Answers answers={it.answers}/></ins>
    </p>
  }
  for i, fork in entry.forks key i {
    <p class="aside">
      "{quoted(fork.replaced)} has also been corrected to {quoted(fork.replacement)}."
    </p>
  }
  if not entry.leaving.is_empty() {
    <p class="aside">
      "Proposed, but not adopted: {Set.of(entry.leaving.map(arrow => quoted(arrow.replacement))).keys().join(", ")}"
    </p>
  }
}

view Struck(wordings: List<Text>) {
  for i, wording in wordings key i {
    if i > 0 { ", " }
    <del class="wording" dir="auto">{wording}</del>
  }
}

pub fn place_of(entry: Summary) -> Text {
  var parts: List<Text> = [entry.client, entry.language]
  if not entry.source_terms.is_empty() {
    parts.push("for {entry.source_terms.map(term => quoted(term)).join(", ")}")
  }

  parts.join(" · ")
}
