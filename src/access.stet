// Who is on a connection.
import net
import server/auth_throttle
import server/config

pub type Caller = staff | agent(Text)

pub type Tokens { staff: config.Tokens, agents: config.Tokens }

pub fn Tokens.from_env() -> Tokens {
  staff = config.tokens_from_env("STAFF_TOKENS")
  agents = config.tokens_from_env("AGENT_TOKENS")
  if staff.overlaps(agents) {
    fail config.exit_error(2, "a token is in both STAFF_TOKENS and AGENT_TOKENS")
  }

  Tokens { staff, agents }
}

pub fn Tokens.has_agent(self, name: Str) -> Bool { @agents.has(name) }

// Reads a connection's first line, which is "STAFF token" or "AGENT token".
pub fn Tokens.sign_in(self, socket: net.Conn, line: [u8]) -> auth_throttle.Outcome<Caller> {
  text = line.utf8() else return :invalid
  [role, token] = text.words().list() else return :invalid
  tokens = match role {
    "STAFF" => @staff
    "AGENT" => @agents
    else => return :invalid
  }

  match auth_throttle.verify_token_text(socket, token, tokens) {
    :valid(name) => :valid(if role == "STAFF" { :staff } else { :agent(name) })
    :invalid => :invalid
    :try_later => :try_later
  }
}
