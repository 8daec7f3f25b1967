// The clients and the languages that corrections are filed under. Reviewers pick them from a list,
// so that a circle isn't missed because one of them spelled a client's name differently.
import calls
import extra/text_order
import server/backend { Tx, User }
import ./access
import ./state { Label, LabelKind, LabelName, State }

pub data ListedLabel { key id: Text, kind: LabelKind, name: LabelName }

export query list(_: User, db: State) -> List<ListedLabel> {
  var listed = db.labels.all()
    .to_list()
    .map(((id, label)) => ListedLabel { id, kind: label.kind, name: label.name })
  text_order.sort_by(edit listed, label => label.name)
  listed
}

export mutation add(
  _: User,
  edit db: State,
  edit tx: Tx,
  kind: LabelKind,
  name: LabelName,
) -> Text {
  access.permit(tx.role, :add_label)
  (id, label) = (tx.new_id(), Label { kind, name })
  check_name_is_free(db, id, label)
  db.labels.insert(id, label)
  id
}

fn check_name_is_free(db: State, id: Str, label: Label) {
  (other_id, other) = db.labels.find(it => it.name, label.unique_name()) else return
  if other_id != id {
    fail calls.invalid("The book already has {other.name}.", field: "name")
  }
}
