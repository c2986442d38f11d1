// Shares out the listener's connections, so that agents can't keep the desk out.
//
// Nobody knows whose a connection is until it has signed in. So agents get three quarters of them,
// less those that are kept for staff. An eighth are for clients that are leaving. The rest are for
// those that are arriving, and the listener drops one that hasn't signed in to let another in.
import net
import tasks
import server/listener
import server/slots
import ./protocol { max_line_size }

const kept_for_staff = 8
const each_agent: slots.Limit = slots.Limit { name: "each agent", max_per_key: 32 }

pub const options: listener.Options = listener.Options {
  idle_timeout: 5m,
  request_read_timeout: 30s,
  shutdown_timeout: 4s,
  files_per_connection: 0,

  // A client that has signed in may use four lines' worth, and the other quarter use very little.
  memory_per_connection: 3 * max_line_size,
}

// Runs an agent's session, or returns none if there's no room for it.
pub fn seat_agent<E>(name: Str, session: fn() fails E) -> ()? fails E {
  seats = options.effective_max_connections() * 3 / 4 - kept_for_staff
  all_agents = slots.Limit { name: "all agents", max_per_key: seats }
  try slots.try_run(each_agent, name, () => slots.try_run(all_agents, "", session))
}

// A client that's still sending may lose its last reply, unless we read on for a while before we
// close. The listener would do that for any number of clients, and they could fill it.
pub fn linger(socket: net.Conn) {
  leaving = slots.Limit { name: "leaving", max_per_key: options.effective_max_connections() / 8 }
  _ = slots.try_run(leaving, "", () => tasks.limit_waits(4 * options.close_wait, () => {
    var input = List<u8>()
    while net.read_or_idle(socket, edit input, 4 << 10, options.close_wait) is :ok(_) {
      input.clear()
    }
  }))
}
