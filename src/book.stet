// Searching the book.
import server/backend { User }
import ../share/spelling
import ./access
import ./model/advice { Term }
import ./model/chapter { Chapter, Outcome }
import ./model/correction { Scope }
import ./model/entry { Entry, Lookup }
import ./state { State }
import ./summary { Status, Summary }

// An empty id stands for every client, or every language.
pub data Search {
  words: Text = "",
  client_id: Text = "",
  language_id: Text = "",
  status: Status? = none,
  page: Int = 1,
}

pub data StatusCount { key status: Status, count: Int }

// `counts` are of all that was found, before it's narrowed to one status.
pub data Results { entries: List<Summary>, counts: List<StatusCount>, page: Size, page_count: Size }

const page_size = 20

export query search(_: User, db: State, wanted: Search) -> Results {
  claim if succeeds {
    every listed in result.entries {
      listed.only_narrows() and every answer in listed.answers {
        any chapter in access.chapters(db) {
          chapter.scope == listed.scope and chapter.may_recommend(answer)
        }
      }
    }
  }

  chapters = access.chapters(db)
  lookups = chapters
    .filter(chapter => wanted.client_id == "" or wanted.client_id == chapter.scope.client_id)
    .filter(chapter => wanted.language_id == "" or wanted.language_id == chapter.scope.language_id)
    .map(chapter => Lookup(chapter))
  prove every lookup in lookups { chapters.has(lookup.chapter) }
  found = find(lookups, wanted.words)
  shown = found.filter(it => wanted.status is none or wanted.status == it.status)
  page_count = max(1, shown.size.ceil_div(page_size))
  page = wanted.page.clamp(1, page_count)
  on_page = shown[(page - 1) * page_size..min(page * page_size, shown.size)]
  prove every it in on_page { it.is_among(lookups) }
  entries = on_page.map(it => Summary(db, it.lookup.entry_for(it.outcome)))
  prove every i, it in on_page {
    entries[i].scope == it.lookup.chapter.scope
      and entries[i].only_narrows()
      and every answer in entries[i].answers { it.lookup.chapter.may_recommend(answer) }
  }

  Results {
    entries,
    counts: Status.all.map(status => StatusCount {
      status,
      count: found.count(it => it.status == status),
    }),
    page,
    page_count,
  }
}

// Every wording that a draft for this client and language should be checked for.
export query terms(_: User, db: State, scope: Scope) -> List<Term> {
  claim if succeeds { advice.keep_to_the_rules(result, db.chapter(scope)) }

  advice.terms(access.chapter(db, scope))
}

// What a search keeps of an entry, until it knows which are on the page.
data Match {
  lookup: read Lookup,
  outcome: read Outcome,
  status: Status,
  is_exact: Bool,
  updated_at: Moment,
}

// Entries that are about just the wording that was typed come first, and then the latest.
fn find(lookups: [Lookup], asked: Str) -> List<Match> {
  from lookups
  claim every it in result { it.is_among(lookups) }

  typed = spelling.search_key(asked)
  words = Set.of(typed.words().list()).keys()
  var found = List<Match>()
  for lookup in lookups {
    for outcome in lookup.outcomes {
      entry = lookup.entry_for(outcome)
      if typed != "" and not mentions(entry, words) { continue }
      found.push(Match {
        lookup,
        outcome,
        status: summary.status_of(entry),
        is_exact: typed != "" and is_about(entry, typed),
        updated_at: summary.last_activity(entry),
      })
    }
  }

  found.sort_by(it => (not it.is_exact, -it.updated_at.ms()))
  found
}

spec fn Match.is_among(self, lookups: [Lookup]) -> Bool {
  @lookup.outcomes.has(@outcome) and any lookup in lookups { lookup.chapter == @lookup.chapter }
}

fn is_about(found: Entry, typed: Str) -> Bool {
  (found.outcome.wordings() + found.leading_in).any(
    wording => spelling.search_key(wording) == typed
  )
}

fn mentions(found: Entry, words: [Str]) -> Bool {
  texts = searched_texts(found)
  words.all(word => texts.any(text => text.contains(word)))
}

fn searched_texts(found: Entry) -> List<Text> {
  var texts = Set.of(found.corrections.flat_map(it => [
    Text(it.replaced),
    Text(it.replacement),
    Text(it.source_term),
  ]))
  if found.outcome is :ruled(ruling) {
    for answer in ruling.latest.answers {
      if answer.meaning is some(name) { texts.add(name) }
    }
  }

  texts.map(text => spelling.search_key(text))
}
