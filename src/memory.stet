// Keeps enough memory free to serve whatever has been accepted.
import error
import runtime
import serving
import server/config
import server/saved_state
import ./state { State, database }

// ## The shares of the memory limit
// They stay inside two limits of the runtime's, which `serving.may_hold` gives. Once three quarters
// of the memory is in use, a task may hold only a little, and at seven eighths it may hold nothing.
// A task that needs more is stopped, and its client gets no reply.

data Share { parts: Int, whole: Int }

fn Share.of(self, limit: Int) -> Int { limit / @whole * @parts }

// Returns the limit whose share is that many bytes.
fn Share.limit_for(self, bytes: Int) -> Int { bytes / @parts * @whole }

// The data, and the room to serve it. That leaves an eighth for connections, below three quarters.
const data_and_serving = Share { parts: 5, whole: 8 }

// An edition is never freed, so it has to leave this much of that unused, for circulars.
const kept_for_circulars = Share { parts: 1, whole: 32 }

// The data, and what one change holds while it's worked out. It's a little short of seven eighths,
// so that the change is refused before the runtime would stop it.
const data_and_working = Share { parts: 5, whole: 6 }

// The most that the data may take at a start. With much more, a task can't hold enough to sign in.
const data_at_start = Share { parts: 4, whole: 5 }

// What a start allows for the first few connections.
const connections_at_start = Share { parts: 1, whole: 64 }

// ## Measuring

// `growth` is the saved state's count, which shows how much later changes have added to `used`.
pub data Gauge { limit: Int, used: Int, growth: Int }

// Returns none where memory isn't measured, as in a scene.
fn measure() -> Gauge? {
  Gauge {
    limit: try runtime.read(:memory_limit),
    used: try runtime.read(:memory_long_lived),
    growth: database.state().growth_so_far(),
  }
}

fn megabytes(bytes: Int) -> Int { bytes >> 20 }

// ## Saving a change

// The memory that a change may use.
pub type Budget =
  | measured(Gauge)  // what's left of the shares
  | unmeasured       // whatever the store allows
  | reserve          // the same, and what the store keeps for when it's full

// Memory can't be measured during a change, so call this just before.
pub fn Budget.of_room_left() -> Budget { :measured(measure() else return :unmeasured) }

// How things stood when a measured change began.
pub type Baseline { gauge: Gauge, state: State }

// Fails if there's no room for what the change holds while it's worked out. If it returns a
// baseline, the finished change has to pass its `admit_and_count`.
pub fn Budget.begin(self, state: State, working_bytes: Int, edit tx: saved_state.Tx) -> Baseline? {
  match self {
    :measured(gauge) => {
      gauge.check_room_to_work(working_bytes)
      Baseline { gauge, state: copy state }
    }
    :unmeasured => none
    :reserve => {
      tx.allow_when_full()
      none
    }
  }
}

fn Gauge.check_room_to_work(self, bytes: Int) {
  if bytes > 0 and @used + bytes > data_and_working.of(@limit) {
    fail error.new(
      507,
      "the data takes {megabytes(@used)} MB, and this change {megabytes(bytes)} MB. Raise STET_MEMORY",
    )
  }
}

// Fails if the change leaves too little room. Otherwise it adds the change's growth to the count in
// `after`, so that changes which were measured together don't each get the same room. One that
// needs no more room is always admitted.
pub fn Baseline.admit_and_count(self, edit after: State) {
  growth = max(after.growth_since(@state), 0)
  to_serve = after.bytes_to_serve()
  if growth == 0 and to_serve <= @state.bytes_to_serve() { return }

  used = @gauge.used + (@state.growth_so_far() - @gauge.growth) + growth
  adds_edition = after.history().size > @state.history().size
  kept = if adds_edition { kept_for_circulars.of(@gauge.limit) } else { 0 }
  if used + to_serve + kept > data_and_serving.of(@gauge.limit) {
    fail error.new(
      507,
      "the data would take {megabytes(used)} MB, and serving it {megabytes(to_serve)} MB. Raise STET_MEMORY",
    )
  }

  after.count_growth(growth)
}

// ## Starting

// Fails if the saved data can't be served. It asks for less room than a change has to leave, so
// that an older build's data opens if it can be served at all.
pub fn check_at_start() {
  gauge = measure() else return
  to_serve = database.state().bytes_to_serve()
  with_connections = gauge.used + connections_at_start.of(gauge.limit)
  can_sign_in = gauge.used <= data_at_start.of(gauge.limit)
  if not can_sign_in or serving.may_hold(with_connections, gauge.limit) < to_serve {
    enough = megabytes(data_and_serving.limit_for(gauge.used + to_serve)) + 1
    fail config.exit_error(
      102,
      "the broker needs more memory for its data. Set STET_MEMORY to {enough}M or more",
    )
  }
}

// ## Sending notices

// A circular wakes every listener at once, and composing a notice can take many megabytes. So at
// most this many are read and composed at a time, and the other listeners hold nothing while they
// wait.
const max_notices_at_once = 4

// Those get this much of the spare memory, which leaves the rest for texts that are being sent.
const spare_for_composing = Share { parts: 1, whole: 2 }

// Returns how many notices there's room to compose at once.
pub fn notices_at_once() -> Int {
  gauge = measure() else return max_notices_at_once
  room = spare_for_composing.of(serving.may_hold(gauge.used, gauge.limit))
  (room / database.state().bytes_to_compose_notice()).clamp(1, max_notices_at_once)
}

// Whether connections have taken some of the room that's needed for serving.
pub fn is_short() -> Bool {
  limit = runtime.read(:memory_limit) else return false
  used = runtime.read(:memory) else return false
  serving.may_hold(used, limit) < database.state().bytes_to_serve()
}
