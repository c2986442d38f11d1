// Carries out an agent's requests.
import server/listener
import ./closing
import ./feeds { Feed }
import ./listings
import ./protocol { AgentRequest }
import ./state { database }
import ./writes { Write }

pub fn respond_to_agent(
  edit connection: listener.Connection,
  agent: Str,
  edit feed: Feed?,
  request: AgentRequest,
) -> Text {
  // It saves just what was asked for, in the agent's own name, and says OK only once that's done.
  claim before writes.save(write) { is_asked(agent, request, write) }
  claim if succeeds and request is not :subscriptions | :listen { writes.save returned result }

  match request {
    :subscribe(edition, codes) => writes.save(:subscribe(agent, edition, codes))
    :unsubscribe(edition, codes) => writes.save(:unsubscribe(agent, edition, codes))
    :subscriptions => listings.subscriptions(database.state(), agent)
    :listen => {
      closing.reset_by_default(connection.socket)
      feed = Feed { agent }
      connection.idle_timeout = forever  // Circulars can be weeks apart.
      "OK\n"
    }
    :acknowledge(number) => writes.save(:acknowledge(agent, number))
    :done(reference) => writes.save(:done(agent, reference))
  }
}

spec fn is_asked(agent: Str, request: AgentRequest, write: Write) -> Bool {
  match write {
    :subscribe(name, edition, codes) => name == agent and request == :subscribe(edition, codes)
    :unsubscribe(name, edition, codes) => name == agent and request == :unsubscribe(edition, codes)
    :acknowledge(name, number) => name == agent and request == :acknowledge(number)
    :done(name, reference) => name == agent and request == :done(reference)
    :edition(..) | :correct(..) | :publish(..) | :remove(..) => false
  }
}
