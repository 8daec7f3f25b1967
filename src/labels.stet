// The clients and the languages that corrections are filed under. Reviewers pick them from a list,
// so that a circle isn't missed because one of them spelled a client's name differently.
import calls { Edit }
import extra/text_order
import server/backend { Tx, User }
import ./access
import ./state { Label, LabelKind, LabelName, State }

pub data ListedLabel { key id: Text, kind: LabelKind, name: LabelName, is_archived: Bool }

export query list(_: User, db: State) -> List<ListedLabel> {
  var listed = db.labels.all().to_list().map(((id, label)) => ListedLabel {
    id,
    kind: label.kind,
    name: label.name,
    is_archived: label.is_archived,
  })

  text_order.sort_by(edit listed, label => label.name)
  listed
}

export mutation add(
  _: User,
  edit db: State,
  edit tx: Tx,
  kind: LabelKind,
  name: LabelName,
) -> Text {
  access.permit(tx.role, :add_label)
  (id, label) = (tx.new_id(), Label { kind, name })
  check_name_is_free(db, id, label)
  db.labels.insert(id, label)
  id
}

export mutation rename(
  _: User,
  edit db: State,
  edit tx: Tx,
  id: Text,
  name: Edit<LabelName>,
) -> LabelName {
  var label = access.label_to_change(db, tx, id)
  label.name = name.over(label.name)
  check_name_is_free(db, id, label)
  db.labels.put(id, label)
  label.name
}

export mutation set_archived(_: User, edit db: State, edit tx: Tx, id: Text, is_archived: Bool) {
  label = access.label_to_change(db, tx, id)
  db.labels.put(id, Label { ..label, is_archived })
}

fn check_name_is_free(db: State, id: Str, label: Label) {
  other_id = db.namesakes(label).first_where(it => it != id) else return
  fail calls.invalid("The book already has {db.label_name(other_id)}.", field: "name")
}
