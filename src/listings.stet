// The replies to the requests that only read.
import ./protocol { Query }
import ./state { State }

pub fn answer(saved: State, query: Query) -> Text {
  match query {
    :editions => listing(saved.history().map(edition => "{edition.name}"))
    :codes(name) => listing(saved.edition(name).codes.map(code => "{code}").sorted())
  }
}

pub fn subscriptions(saved: State, agent: Str) -> Text {
  history = saved.history()
  listing(saved.subscriptions(agent).map(held => "{history[held.edition].name} {held.code}"))
}

fn listing(lines: [Text]) -> Text {
  var reply = "OK {lines.size}\n"
  for line in lines { reply.add("{line}\n") }

  reply
}
