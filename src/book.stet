// Searching the book.
import text_search
import server/backend { User }
import ../share/spelling
import ./access
import ./model/advice { Term }
import ./model/chapter { Chapter }
import ./model/correction { Scope }
import ./model/entry { Entry }
import ./state { State }
import ./summary { Status, Summary }

// An empty id stands for every client, or every language.
pub data Search {
  words: Text = "",
  client_id: Text = "",
  language_id: Text = "",
  status: Status? = none,
  page: Int = 1,
}

pub data StatusCount { key status: Status, count: Int }

// `counts` are of all that was found, before it's narrowed to one status.
pub data Results { entries: List<Summary>, counts: List<StatusCount>, page: Size, page_count: Size }

const page_size = 20

export query search(_: User, db: State, wanted: Search) -> Results {
  claim if succeeds {
    every listed in result.entries {
      if listed.recommended is some(wording) {
        any chapter in access.chapters(db) {
          chapter.scope == listed.scope and chapter.may_recommend(wording)
        }
      }
    }
  }

  chapters = access.chapters(db)
  found = find(chapters, wanted)
  shown = found.filter(it => wanted.status is none or wanted.status == summary.status_of(it))
  page_count = max(1, shown.size.ceil_div(page_size))
  page = wanted.page.clamp(1, page_count)
  on_page = shown[(page - 1) * page_size..min(page * page_size, shown.size)]
  prove every it in on_page { is_fair(it, chapters) }
  entries = on_page.map(it => Summary(db, it))
  prove every i, it in on_page {
    entries[i].scope == it.scope and entries[i].recommended == it.outcome.recommended()
  }

  Results {
    entries,
    counts: Status.all.map(status => StatusCount {
      status,
      count: found.count(it => summary.status_of(it) == status),
    }),
    page,
    page_count,
  }
}

// Every wording that a draft for this client and language should be checked for.
export query terms(_: User, db: State, scope: Scope) -> List<Term> {
  claim if succeeds { advice.keep_to_the_rules(result, db.chapter(scope)) }

  advice.terms(access.chapter(db, scope))
}

// Entries that are about just the wording that was typed come first, and then the latest.
fn find(chapters: [Chapter], wanted: Search) -> List<Entry> {
  claim every it in result { is_fair(it, chapters) }

  typed = folded(wanted.words)
  var found = chapters
    .filter(chapter => wanted.client_id == "" or wanted.client_id == chapter.scope.client_id)
    .filter(chapter => wanted.language_id == "" or wanted.language_id == chapter.scope.language_id)
    .flat_map(entry.all)
    .filter(it => typed == "" or mentions(it, typed))

  found.sort_by(it => {
    is_exact = typed != "" and is_about(it, typed)
    (not is_exact, -summary.last_activity(it).ms())
  })

  found
}

spec fn is_fair(found: Entry, chapters: [Chapter]) -> Bool {
  any chapter in chapters {
    chapter.scope == found.scope and found.answers_fairly(chapter)
  }
}

fn is_about(found: Entry, typed: Str) -> Bool {
  (found.outcome.wordings() + found.leading_in).any(wording => folded(wording) == typed)
}

fn mentions(found: Entry, typed: Str) -> Bool {
  texts = searched_texts(found)
  typed.words().all(word => texts.any(text => text.contains(word)))
}

fn searched_texts(found: Entry) -> List<Text> {
  Set.of(found.corrections.flat_map(it => [
    Text(it.replaced),
    Text(it.replacement),
    Text(it.source_term),
  ])).map(text => folded(text))
}

fn folded(text: Str) -> Text { text_search.fold(spelling.loose_key(text)) }
