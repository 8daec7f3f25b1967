// Where a lead rules on a wording that has been replaced, but is in no circle.
import ../../src/entries
import ../../src/model/correction { Scope }
import ./correction_list { CorrectionList }
import ./entry_screen { EntryPage }
import ./layout { Heading, Shell }
import ./meaning_fields { source_terms_of }
import ./quoting { quoted }
import ./ruling_form { RulingForm }

// Once a ruling or a circle covers the wording, this shows that entry in place of the form.
view OpeningScreen(
  client_id: Text,
  language_id: Text,
  wording: Text = "",
) at "/entries/{client_id}/{language_id}/rule" in Shell {
  live opening = await Server.entries.opening(Scope { client_id, language_id }, wording)
  live found = await Server.entries.one(Scope { client_id, language_id }, wording)

  if @opening is some(opening) {
    <Heading
      title="Rule on {quoted(wording)}"
      about="{opening.client} · {opening.language}. It's in no circle, so the book follows its corrections until you rule."
    />
    <div class="with-aside">
      <CorrectionList
        id="corrections"
        title="The corrections"
        about="These take out or put in a wording that you can choose."
        shown={opening.corrections}
      />
      <aside>
        <RulingForm
          title="Your ruling"
          dispute={opening.dispute}
          choices={opening.dispute.wordings}
          standing={[]}
          shown={opening.corrections}
          source_terms={source_terms_of(opening.corrections)}
          key={wording}
        />
      </aside>
    </div>
  } else {
    <EntryPage wording={wording} found={@found}/>
  }
}
