// The first screen, where a translator looks a wording up.
import icons { Icon }
import extra/data_table/pagination { Pagination }
import widgets/relative_time { RelativeTime }
import widgets/tabs
import ../../src/account
import ../../src/book { Results, Search }
import ../../src/labels
import ../../src/sample
import ../../src/summary { Status, Summary }
import ./entry_parts { Advice, Headline, StatusBadge, entry_link, place_of }
import ./label_select { LabelSelect }
import ./layout { Heading, Shell }

view BookScreen(
  edit search: Text = "",
  edit client: Text = "",
  edit language: Text = "",
  edit status: Status? = none,
  edit page: Int = 1,
) at "/" in Shell {
  live all_labels = await Server.labels.list()
  live results = await Server.book.search(Search {
    words: @search,
    client_id: @client,
    language_id: @language,
    status: @status,
    page: @page,
  })

  live statuses: List<Status?> = [none, :unsettled, :challenged, :ruled, :agreed]

  <Heading title="The book" about="Look a wording up before you hand in your work.">
    <a class="button ghost" href="/glossary.csv" download="glossary.csv">
      <Icon name={icons.download}/>"Download all as CSV"
    </a>
  </Heading>
  <div class="search-bar" role="search" on.input={@page = 1}>
    <label>
      "Search"
      <input
        type="search"
        dir="auto"
        placeholder="A wording, or its source term"
        value={edit @search}
      />
    </label>
    <LabelSelect kind={:client} labels={@all_labels} blank="All clients" chosen={edit @client}/>
    <LabelSelect
      kind={:language}
      labels={@all_labels}
      blank="All languages"
      chosen={edit @language}
    />
  </div>
  <div>
    <tabs.Tabs
      id="status"
      aria-label="Status"
      items={@statuses}
      selected={@status}
      on.select={(@status, @page) = (value, 1)}
    >
      view label(tab) {
        "{tab_title(tab)} " <span class="count">"{count_of(@results, tab)}"</span>
      }
    </tabs.Tabs>
    <tabs.Panel id="status">
      if not @results.entries.is_empty() {
        <ul class="entries">
          for entry in @results.entries { <EntryRow entry={entry}/> }
        </ul>
      } else if @all_labels.any(label => label.kind is :client) {
        <p class="empty">"Nothing in the book matches."</p>
      } else {
        <EmptyBook/>
      }
    </tabs.Panel>
  </div>
  if @results.page_count > 1 {
    <Pagination page={@results.page} page_count={@results.page_count} on.change={@page = value}/>
  }
}

table tab_title(status: Status?) -> Str {
  none              => "All"
  some(:unsettled)  => "Unsettled"
  some(:challenged) => "Challenged"
  some(:ruled)      => "Ruled"
  some(:agreed)     => "Advised"
}

fn count_of(results: Results, status: Status?) -> Int {
  results.counts.filter(it => status is none or status == it.status).sum(it => it.count)
}

view EntryRow(entry: Summary) {
  <li class="entry is-{entry.status.name}">
    <div>
      <h2><a href={entry_link(entry.scope, entry.headword)}><Headline entry={entry}/></a></h2>
      <Advice entry={entry}/>
    </div>
    <div class="facts">
      <StatusBadge entry={entry}/>
      <small class="place">{place_of(entry)}</small>
      <small>
        "{entry.correction_count.with_noun("correction", "corrections")} · "
        <RelativeTime at={entry.updated_at} is_past={true}/>
      </small>
    </div>
  </li>
}

view EmptyBook() {
  live me = Server.account.me()

  <div class="empty">
    <Icon name={icons.book_open}/>
    <h2>"The book is empty"</h2>
    <p>"It fills up as reviewers log the wordings that they replace."</p>
    if @me is some(me) and me.allowed.has(:load_sample) {
      <button on.click={await Server.sample.load()}>"Load a sample"</button>
    }
  </div>
}
