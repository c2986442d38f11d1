// STAFF_TOKENS=name:token,… AGENT_TOKENS=name:token,… notices --listen HOST:PORT [--data DIR]
//
// A broker for circulars whose activity codes are renumbered over the years. README.md has the
// protocol.
import cli
import net
import system
import tasks
import server/listener
import server/saved_state
import ./access { Tokens }
import ./agent_commands { respond_to_agent }
import ./closing
import ./memory
import ./privacy
import ./room
import ./staff_commands { respond_to_staff }
import ./state { database }
import ./talk
import ./writes

// There's one way from a connection to the saved state, and each step of it has claims.
claim never uses saved_state.Database.change except [writes.save]
claim never uses writes.save except [respond_to_staff, respond_to_agent]
claim never uses respond_to_staff except [talk.respond]
claim never uses respond_to_agent except [talk.respond]
claim never uses talk.respond except [talk.handle_connection]

// Only staff can find out who the agents are.
claim never uses state.State.agent_after except [respond_to_staff]

data Options is cli.Cli {
  listen: net.Address,  // where clients connect
  data: cli.File?,      // the folder that holds everything that's saved (data by default)
}

fn serve(address: net.Address, tokens: Tokens) {
  has_listened = listener.serve(
    address.host,
    address.port,
    room.options,
    port => Console.line("listening on {address.line_with_port(port)}"),
    connection => talk.handle_connection(edit connection, tokens),
    closing.send_goodbye,
  )
  if not has_listened { tasks.quit(1) }
}

fn main() {
  system.private_file_modes()
  options = cli.read<Options>("notices")
  tokens = Tokens.from_env()
  folder: Path = options.data?.path() else "data"
  with saved_state.Store = database.open_in(folder, saved_state.Options {}) {
    memory.check_at_start()
    database.upkeep().run(() => serve(options.listen, tokens))
  }
}
