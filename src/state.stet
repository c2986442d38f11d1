// The stored data, and the changes that can be made to it. Nothing here waits.
import server/saved_state
import server/store
import ./editions { Edition, Row }
import ./names { Code, EditionName }
import ./rejection { Rejection }

const max_editions = 100

pub type State {
  // By position, from 0 for the oldest.
  editions: store.Table<Int, Frozen<Edition>> = store.Table(max_rows: max_editions),
}

pub State is store.Tables

pub const database = saved_state.Database<State>.new()

pub State is saved_state.Stored {
  fn rules(before: State, after: State, edit tx: saved_state.Tx) {
    editions_are_fixed = after.editions.all_old_rows(before.editions, _ => false)
    tx.guard_rule("an edition is never changed or removed", editions_are_fixed)
  }
}

// ## Editions

// Returns every edition, oldest first.
pub fn State.history(self) -> List<Frozen<Edition>> { @editions.all().values() }

pub fn State.edition(self, name: EditionName) -> Frozen<Edition> {
  @history().first_where(edition => edition.name == name) else fail Rejection.no_edition(name)
}

// `after` is the edition that the table starts from, which is none for the first.
pub fn State.add_edition(edit self, name: EditionName, after: EditionName?, rows: [Row]) {
  history = @history()
  if history.any(edition => edition.name == name) { fail Rejection.exists(name) }
  if history.last()?.name != after { fail Rejection.not_latest }
  if history.size >= max_editions { fail Rejection.too_many(:editions) }

  edition = editions.revise(name, history.last()?.codes else Set(), rows)
  @editions.insert(history.size, Frozen.of(edition))
}
