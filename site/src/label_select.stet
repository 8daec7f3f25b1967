// Choosing a client and a language.
import ../../src/labels { ListedLabel }
import ../../src/model/correction { Scope }
import ../../src/state { LabelKind }

// Picks a client or a language. `blank` names the choice of none.
pub view LabelSelect(kind: LabelKind, labels: List<ListedLabel>, blank: Str, edit chosen: Text) {
  <label>
    if kind is :client { "Client" } else { "Language" }
    <select value={edit @chosen}>
      <option value="">{blank}</option>
      for label in labels if label.kind == kind and not label.is_archived {
        <option value={label.id}>{label.name}</option>
      }
    </select>
  </label>
}

pub view ScopePicker(labels: List<ListedLabel>, edit client: Text, edit language: Text) {
  <div class="fields">
    <LabelSelect kind={:client} labels={labels} blank="Choose a client" chosen={edit @client}/>
    <LabelSelect
      kind={:language}
      labels={labels}
      blank="Choose a language"
      chosen={edit @language}
    />
  </div>
}

// The ids come from the address, so they may be blank, made up or archived.
pub fn chosen_scope(labels: [ListedLabel], client_id: Str, language_id: Str) -> Scope? {
  offered = labels.filter(label => not label.is_archived).map(label => (label.kind, label.id))
  if offered.has((:client, client_id)) and offered.has((:language, language_id)) {
    Scope { client_id, language_id }
  } else {
    none
  }
}
