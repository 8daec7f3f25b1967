// Where a reviewer logs corrections. The client and the language stay chosen from one to the next.
import widgets/relative_time { RelativeTime }
import ../../src/corrections { OwnCorrection }
import ../../src/labels
import ./correction_form { CorrectionForm }
import ./correction_list { Change, MoveOrWithdraw }
import ./entry_parts { entry_link }
import ./label_select { ScopePicker, chosen_scope }
import ./layout { Heading, Shell }
import ./move_dialog { Sighting }

view LogScreen(edit client: Text = "", edit language: Text = "") at "/log" in Shell {
  live all_labels = await Server.labels.list()
  live latest = await Server.corrections.my_latest()

  <Heading
    title="Log a correction"
    about="Say what you replaced, so the next translator gets it right."
  />
  <div class="with-aside">
    <div class="card stack">
      <ScopePicker labels={@all_labels} client={edit @client} language={edit @language}/>
      <small><a href="/clients">"Add a client or a language"</a></small>
      <CorrectionForm scope={chosen_scope(@all_labels, @client, @language)}/>
    </div>
    <aside class="stack">
      <h2>"Your latest corrections"</h2>
      if @latest.is_empty() { <p class="muted">"What you log will be listed here."</p> }
      <ul class="list">
        for own in @latest { <OwnRow own={own}/> }
      </ul>
    </aside>
  </div>
}

view OwnRow(own: OwnCorrection) {
  <li tabindex="-1">
    <div>
      <a class="quiet" href={entry_link(own.scope, own.replaced)}>
        <Change replaced={own.replaced} replacement={own.replacement}/>
      </a>
      <small class="wraps">"{own.place} · " <RelativeTime at={own.at} is_past={true}/></small>
    </div>
    if own.may_withdraw {
      OwnCorrection { id, move_id, scope, replaced, replacement, source_term, .. } = own
      <MoveOrWithdraw shown={Sighting { id, move_id, scope, replaced, replacement, source_term }}/>
    }
  </li>
}
