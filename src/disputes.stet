// What's waiting for a lead.
import server/backend { User }
import ./access
import ./model/entry { Entry }
import ./state { State }
import ./summary { Summary }

// The unsettled circles and the challenged rulings, with the most corrected first.
export query waiting(_: User, db: State) -> List<Summary> {
  waiting_entries(db).map(it => Summary(db, it)).sorted_by(it => -it.correction_count)
}

export query waiting_count(_: User, db: State) -> Int { waiting_entries(db).size }

fn waiting_entries(db: State) -> List<Entry> {
  access.chapters(db)
    .flat_map(entry.all)
    .filter(it => summary.status_of(it) is :unsettled | :challenged)
}
