import ../../src/labels { ListedLabel }
import ../../src/state { LabelKind }

// Picks a client or a language. `blank` names the choice of none.
pub view LabelSelect(kind: LabelKind, labels: List<ListedLabel>, blank: Str, edit chosen: Text) {
  <label>
    if kind is :client { "Client" } else { "Language" }
    <select value={edit @chosen}>
      <option value="">{blank}</option>
      for label in labels if label.kind == kind and not label.is_archived {
        <option value={label.id}>{label.name}</option>
      }
    </select>
  </label>
}
