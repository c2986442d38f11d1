import ./names { EditionName, Reference, Wording }
import ./samples { codes, rows }

const megabyte = 1 << 20

// Amal holds 500 codes, and Bilal holds one other. There are twenty editions.
fn sample() -> State {
  var state = State()
  numbers = List.filled_by(500, i => "{i}")
  state.add_edition("1", none, rows("> other; > {numbers.join("; > ")}"))
  for new in 2..=20 {
    state.add_edition(EditionName("{new}"), EditionName("{new - 1}"), [])
  }

  state.subscribe("amal", "1", codes(numbers.join(" ")))
  state.subscribe("bilal", "1", codes("other"))
  state
}

// The data may have 40 MB of this limit, and has that many bytes less.
fn with_room(bytes: Int) -> Gauge {
  Gauge { limit: 64 * megabyte, used: 40 * megabyte - bytes, growth: 0 }
}

fn publish(gauge: Gauge, edit state: State, reference: Reference, addressed: Str, size: Size = 1) {
  before = Baseline { gauge, state: copy state }
  _ = state.publish(reference, "20", codes(addressed), Wording("x".repeat(size)))
  before.admit_and_count(edit state)
}

test "a circular is admitted only if there's also room to read its notices" {
  var state = sample()
  gauge = with_room(2 * megabyte)
  publish(gauge, edit state, "small", "other")
  expect publish(gauge, edit state, "large", List.filled_by(500, i => "{i}").join(" ")) fails
}

test "changes that were measured together don't each get the same room" {
  var state = sample()
  gauge = with_room(state.bytes_to_serve() + 25_000)
  publish(gauge, edit state, "C1", "other", 10_000)
  publish(gauge, edit state, "C2", "other", 10_000)
  expect publish(gauge, edit state, "C3", "other", 10_000) fails
}

test "an edition leaves room for circulars" {
  before = sample()
  var after = copy before
  after.add_edition("21", "20", [])
  tight = Baseline { gauge: with_room(after.bytes_to_serve() + megabyte), state: copy before }
  expect tight.admit_and_count(edit after) fails

  roomy = Baseline { gauge: with_room(after.bytes_to_serve() + 3 * megabyte), state: copy before }
  roomy.admit_and_count(edit after)
}

test "a repeat is admitted however full the memory is" {
  var state = sample()
  publish(with_room(2 * megabyte), edit state, "C1", "other")
  publish(with_room(-8 * megabyte), edit state, "C1", "other")
}
