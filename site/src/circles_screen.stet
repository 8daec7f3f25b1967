// The disputes that are waiting for a lead.
import icons { Icon }
import widgets/relative_time { RelativeTime }
import ../../src/account
import ../../src/disputes
import ../../src/summary { Summary }
import ./circle_drawing { CircleDrawing }
import ./entry_parts { Headline, StatusBadge, entry_link, place_of }
import ./layout { Heading, Shell }
import ./undoing_table { UndoingTable }

view CirclesScreen() at "/circles" in Shell {
  live me = await Server.account.me()
  live waiting = await Server.disputes.waiting()
  live rivalries = await Server.disputes.rivalries()

  <Heading
    title="Circles"
    about="Where following everyone's advice leads back to the start. These are waiting for a lead."
  />
  if @waiting.is_empty() {
    <div class="empty">
      <Icon name={icons.circle_check}/>
      <h2>"Nothing is going in circles"</h2>
      <p>"No circle or challenge is waiting."</p>
    </div>
  }
  <ul class="circles">
    for entry in @waiting {
      <CircleCard entry={entry} may_rule={@me.allowed.has(:rule)}/>
    }
  </ul>
  if not @rivalries.is_empty() {
    <section>
      <hgroup>
        <h2>"Who undoes whom"</h2>
        <p>"Counted over every circle, settled or not, unless they spoke of different meanings."</p>
      </hgroup>
      <UndoingTable rivalries={@rivalries}/>
    </section>
  }
}

view CircleCard(entry: Summary, may_rule: Bool) {
  <li class="card circle is-{entry.status.name}">
    <StatusBadge entry={entry}/>
    <h2><Headline entry={entry}/></h2>
    <small class="muted">{place_of(entry)}</small>
    <CircleDrawing entry={entry}/>
    <div class="row">
      <small class="muted">
        "{entry.correction_count} corrections · "
        <RelativeTime at={entry.updated_at} is_past={true}/>
      </small>
      <a class="button end" href={entry_link(entry.scope, entry.headword)}>
        if not may_rule { "Read" } else if entry.status is :unsettled { "Rule" } else { "Review" }
        <span class="sr-only">" {entry.headword}"</span>
      </a>
    </div>
  </li>
}
