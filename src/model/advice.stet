// What a translator should do with each wording that the book knows.
import ./entry { Entry }

pub type Advice =
  | keep
  | replace(with_any: List<Text>)
  | wait  // It's in an unsettled circle, or has nowhere else to lead.

// `headword` finds the entry that explains the advice.
pub data Term { key wording: Text, advice: Advice, headword: Text }

// Takes one chapter's entries. A wording's own entry has the first say, then those that it leads
// to, and last those that it was only proposed for.
pub fn terms(entries: [Entry]) -> List<Term> {
  var found = Map<Text, Term>()
  for entry in entries {
    for wording in entry.outcome.wordings() { advise(edit found, wording, entry) }
    for wording in entry.leading_in { advise(edit found, wording, entry) }
  }

  for entry in entries {
    for proposal in entry.corrections {
      if not found.has(proposal.replacement) { advise(edit found, proposal.replacement, entry) }
    }
  }

  found.values()
}

fn advise(edit found: Map<Text, Term>, wording: Str, entry: Entry) {
  headword = entry.headword()
  edit term = found.get_or_insert(wording, Term { wording, advice: :wait, headword })
  answer = entry.outcome.recommended() else return
  term.headword = headword
  term.advice = match term.advice {
    :replace(others) => :replace(others + [answer])
    else => if answer == wording { :keep } else { :replace([answer]) }
  }
}
