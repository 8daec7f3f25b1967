// The clients and languages that corrections are filed under.
import editing { Draft }
import ../../src/account { Me }
import ../../src/labels { ListedLabel }
import ../../src/state { LabelKind }
import ./layout { Heading, Shell }

view LabelsScreen() at "/clients" in Shell {
  live me = await Server.account.me()
  live all = await Server.labels.list()

  <Heading
    title="Clients and languages"
    about="Corrections only form a circle within the same client and language."
  />
  <div class="halves">
    for kind in LabelKind.all {
      <LabelList kind={kind} shown={@all.filter(label => label.kind == kind)} me={@me}/>
    }
  </div>
}

view LabelList(kind: LabelKind, shown: List<ListedLabel>, me: Me) {
  <div class="card stack">
    <h2>
      if kind is :client { "Clients" } else { "Languages" }
    </h2>
    if shown.is_empty() { <p class="muted">"There are none yet."</p> }
    <ul class="list">
      for label in shown {
        <LabelRow label={label} may_change={me.allowed.has(:change_label)}/>
      }
    </ul>
    if me.allowed.has(:add_label) {
      <form
        class="row"
        on.submit={
          _ = await Server.labels.add(kind, form)
          form.reset()
        }
      >
        <div>
          <input name="name" aria-label="New {kind.name}" placeholder="New {kind.name}" required/>
        </div>
        <button>"Add {kind.name}"</button>
      </form>
    }
  </div>
}

view LabelRow(label: ListedLabel, may_change: Bool) {
  var is_renaming = false

  <li tabindex="-1">
    if @is_renaming {
      <LabelEditor label={label} on.close={@is_renaming = false}/>
    } else {
      <p>{label.name}</p>
      if label.is_archived { <span class="badge">"Archived"</span> }
      if may_change {
        verb = if label.is_archived { "Restore" } else { "Archive" }
        <button class="ghost small" aria-label="Rename {label.name}" on.click={@is_renaming = true}>
          "Rename"
        </button>
        <button
          class="ghost small"
          aria-label="{verb} {label.name}"
          on.click={await Server.labels.set_archived(label.id, not label.is_archived)}
        >
          {verb}
        </button>
      }
    }
  </li>
}

view LabelEditor(label: ListedLabel, on.close) {
  var draft = Draft.of(label.name)

  <form
    class="row"
    edits={edit @draft}
    key={label.id}
    on.submit={
      await Server.labels.rename(label.id, form)
      on.close()
    }
  >
    <div><input aria-label="Name" value={edit @draft} required autofocus/></div>
    <button class="primary">"Save"</button>
    <button type="button" on.click={on.close()}>"Cancel"</button>
  </form>
}
