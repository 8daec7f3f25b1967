// Where someone moves a correction to another client or language.
import calls
import router
import widgets/dialog
import widgets/toasts
import ../../src/corrections
import ../../src/labels
import ../../src/model/correction { Scope, SourceTerm, Wording }
import ./correction_form { Forecast }
import ./correction_list { Change }
import ./label_select { ScopePicker, chosen_scope }

// A correction as it was when someone pressed one of its buttons.
pub data Sighting {
  id: Text,
  move_id: Text?,
  scope: Scope,
  replaced: Wording,
  replacement: Wording,
  source_term: SourceTerm,
}

var moving: Sighting? = none

pub fn open(seen: Sighting) { @moving = seen }

// The layout draws this, and not the correction's row. If a colleague moves or withdraws the
// correction meanwhile, its row goes, and the person still has to be told why their move failed.
pub view MoveDialog() {
  task close_on_leaving {
    restart on router.url

    @moving = none
  }

  if @moving is some(seen) {
    <dialog.Dialog aria-label="Move a correction" on.close={@moving = none}>
      <MoveForm seen={seen} on.close={@moving = none}/>
    </dialog.Dialog>
  }
}

view MoveForm(seen: Sighting, on.close) {
  live all_labels = Server.labels.list()
  var client = seen.scope.client_id
  var language = seen.scope.language_id
  var keeps_spelling = false

  fn move() {
    if @client == "" or @language == "" {
      fail calls.invalid("Choose a client and a language first.")
    }

    // One of these may have been archived since it was chosen, which the server will say.
    destination = Scope { client_id: @client, language_id: @language }
    await Server.corrections.move(seen.id, seen.move_id, destination, @keeps_spelling)
    toasts.show("The correction has been moved.", kind: :success)
    on.close()
  }

  <form data-never-store="" on.submit={await move()}>
    <h2>"Move this correction"</h2>
    <p><Change replaced={seen.replaced} replacement={seen.replacement}/></p>
    if @all_labels is some(labels) {
      <ScopePicker labels={labels} client={edit @client} language={edit @language}/>
      if chosen_scope(labels, @client, @language) is some(destination)
          and destination != seen.scope {
        <Forecast
          scope={destination}
          replaced={seen.replaced}
          replacement={seen.replacement}
          source_term={seen.source_term}
          keeps_spelling={edit @keeps_spelling}
          is_move={true}
          key="{destination.client_id} {destination.language_id}"
        />
      } else {
        <p class="muted">
          "Choose another client, another language or both. It keeps its reviewer and its date."
        </p>
      }
    }
    <footer>
      <button type="button" on.click={on.close()}>"Cancel"</button>
      <button class="primary">"Move it"</button>
    </footer>
  </form>
}
