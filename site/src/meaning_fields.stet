// The part of a ruling's form where a lead names meanings, and picks a wording for each.
import icons { Icon }
import widgets/combobox { Combobox }
import ../../share/answer { Answer, Meaning, max_meanings }
import ../../share/spelling
import ../../src/entries { ShownCorrection }

pub data Row { key id: Int, meaning: Text, wording: Text = "" }

// As it would be saved, or none until a wording is picked.
pub fn Row.answer(self) -> Answer? {
  if @wording == "" { return none }
  Answer { wording: @wording, meaning: Meaning.of(spelling.tidy(@meaning)) }
}

// One spelling of each.
pub fn source_terms_of(shown: [ShownCorrection]) -> List<Text> {
  var by_key = Map<Text, Text>()
  for term in shown.map(it => spelling.tidy(it.source_term)) {
    if term != "" { _ = by_key.get_or_insert(spelling.loose_key(term), term) }
  }

  by_key.values()
}

// The ruling's meanings if it has any, so that upholding it takes one press.
pub fn first_rows(standing: [Answer], source_terms: [Text]) -> List<Row> {
  var rows = List<Row>()
  for answer in standing {
    if answer.meaning is some(meaning) {
      rows.push(Row { id: rows.size, meaning, wording: answer.wording })
    }
  }

  while rows.size < 2 {
    rows.push(Row { id: rows.size, meaning: unused(source_terms, rows).first() else "" })
  }

  rows
}

fn unused(source_terms: [Text], rows: [Row]) -> List<Text> {
  used = rows.map(row => spelling.loose_key(row.meaning))
  source_terms.filter(term => not used.has(spelling.loose_key(term)))
}

const suggestion_count = 100

fn suggestions(offered: [Text], typed: Str) -> List<Text> {
  key = spelling.search_key(typed)
  var found = offered.filter(term => spelling.search_key(term).contains(key))
  found.truncate(suggestion_count)
  found
}

pub view MeaningFields(edit rows: List<Row>, choices: List<Text>, source_terms: List<Text>) {
  live offered = unused(source_terms, @rows)

  fn rename(id: Int, meaning: Text) {
    if @rows.find_where(row => row.id == id) is some(at) { @rows[at].meaning = meaning }
  }

  fn add_row() {
    id = (@rows.map(row => row.id).max() else 0) + 1
    @rows.push(Row { id, meaning: @offered.first() else "" })
  }

  <fieldset class="choices">
    <legend>"Which wording should everyone use for each meaning?"</legend>
    for i, row in @rows {
      <div class="meaning-row">
        <div>
          <label>
            "Meaning {i + 1}"
            <Combobox
              name="answers[{row.id}].meaning"
              dir="auto"
              required
              no_options=""
              text={row.meaning}
              options={suggestions(@offered, row.meaning)}
              on.input={rename(row.id, value)}
              on.pick={rename(row.id, value)}
            >
              view row(term) { <bdi>{term}</bdi> }
            </Combobox>
          </label>
        </div>
        <div>
          <label>
            "Wording {i + 1}"
            <select name="answers[{row.id}].wording" required value={edit @rows[i].wording}>
              <option value="">"Choose one"</option>
              for wording in choices { <option value={wording}>{wording}</option> }
            </select>
          </label>
        </div>
        <button
          type="button"
          class="ghost icon"
          aria-label="Remove meaning {i + 1}"
          disabled={@rows.size <= 2}
          on.click={@rows.retain(other => other.id != row.id)}
        >
          <Icon name={icons.x}/>
        </button>
      </div>
    }
    <button type="button" class="ghost" disabled={@rows.size >= max_meanings} on.click={add_row()}>
      <Icon name={icons.plus}/>"Add a meaning"
    </button>
  </fieldset>
}
