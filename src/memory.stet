// Keeps enough memory free to serve whatever has been accepted.
//
// The runtime stops any large task once three quarters of the memory is in use. So the data and the
// room to serve it get five eighths, and the rest is for connections.
import error
import runtime
import serving
import server/config
import ./state { State, database }

// A circular wakes every listener at once, and writing a notice can take many megabytes. So at most
// this many are read and written at a time, and the other listeners hold nothing while they wait.
const max_writers = 4

// Memory can't be measured during a change, so this is taken just before. `growth` is the saved
// state's count, which shows how much other changes have added since.
pub data Gauge { limit: Int, used: Int, growth: Int }

// Returns none where memory isn't measured, as in a scene.
pub fn measure() -> Gauge? {
  Gauge {
    limit: try runtime.read(:memory_limit),
    used: try runtime.read(:memory_long_lived),
    growth: database.state().growth_so_far(),
  }
}

// Fails if a change needs too much while it's worked out. The runtime would stop it at seven
// eighths of the memory, and the client would get no reply.
pub fn Gauge.check_room_for(self, bytes: Int) {
  if bytes > 0 and @used + bytes > @limit / 6 * 5 {
    fail error.new(
      507,
      "the data takes {@used >> 20} MB, and this change {bytes >> 20} MB. Raise STET_MEMORY",
    )
  }
}

// Fails if the change from `before` leaves too little room. One that needs no more is always
// admitted.
pub fn Gauge.admit(self, before: State, edit after: State) {
  growth = max(after.growth_since(before), 0)
  to_serve = after.bytes_to_serve()
  if growth == 0 and to_serve <= before.bytes_to_serve() { return }

  used = @used + (before.growth_so_far() - @growth) + growth

  // An edition is never freed, so it has to leave some room for circulars too.
  for_circulars = if after.history().size > before.history().size { @limit / 32 } else { 0 }
  if used + to_serve + for_circulars > @limit / 8 * 5 {
    fail error.new(
      507,
      "the data would take {used >> 20} MB, and serving it {to_serve >> 20} MB. Raise STET_MEMORY",
    )
  }

  after.count_growth(growth)
}

// Fails if the saved data can't be served. It asks for less room than `admit` leaves, so that an
// older build's data opens if it can be served at all.
pub fn check_at_start() {
  gauge = measure() else return
  to_serve = database.state().bytes_to_serve()
  with_connections = gauge.used + gauge.limit / 64
  can_sign_in = gauge.used <= gauge.limit / 5 * 4
  if not can_sign_in or serving.may_hold(with_connections, gauge.limit) < to_serve {
    enough = (gauge.used + to_serve) / 5 * 8
    fail config.exit_error(
      102,
      "the broker needs more memory for its data. Set STET_MEMORY to {(enough >> 20) + 1}M or more",
    )
  }
}

// Returns how many notices there's room to write at once.
pub fn writers() -> Int {
  gauge = measure() else return max_writers
  spare = serving.may_hold(gauge.used, gauge.limit)
  (spare / 2 / database.state().bytes_to_write_notice()).clamp(1, max_writers)
}

// Whether connections have taken some of the room that's needed for serving.
pub fn is_short() -> Bool {
  limit = runtime.read(:memory_limit) else return false
  used = runtime.read(:memory) else return false
  serving.may_hold(used, limit) < database.state().bytes_to_serve()
}
