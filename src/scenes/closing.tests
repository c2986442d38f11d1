// How a listener's connection ends. A script is a listener that closes its sending side.
import net
import tasks
import server/scenarios { checkpoint, kill, send_sigterm, start, wait }
import ../model { Number }
import ./client { correct, numbers_in, pipe, read_to_end, send, token_of, waiting_for }
import ./free_zone { with_inbox, with_subscriber }

with scenarios

// Returns what Amal is sent for the circulars from `first` to `last`.
fn notices_for_amal(first: Int, last: Int) -> Text {
  List
    .filled_by(last + 1 - first, i => {
      "NOTICE {first + i} certainly FZ/{first + i} 2024 5610 Fees rise.\nMATCH certainly 2024:5610\nEND"
    })
    .join("\n")
}

test "a script that pipes in LISTEN gets every waiting notice, and acknowledges none" {
  with_subscriber(() => {
    for n in 1..=22 {
      expect send("desk", "PUBLISH FZ/{n} 2024 5610 Fees rise.") == "OK {n}"
    }

    for _ in 0..2 {
      expect read_to_end(pipe("amal", "LISTEN")) == "OK\nOK\n{notices_for_amal(1, 22)}"
    }

    expect read_to_end(pipe("amal", "ACK 1\nLISTEN")) == "OK\nOK\nOK\n{notices_for_amal(2, 22)}"
  })
}

type Piped = listen | acknowledge(Number) | mistype
type Pipeline = List<Piped> where it.size <= 4

test "whatever is piped in around LISTEN, the close comes after every reply and waiting notice" (
  before: Pipeline,
  after: Pipeline,
  are_large: Bool,
) {
  var lines = List<Text>(), replies: List<Text> = ["OK"], waiting: List<Int> = [1, 2, 3, 4, 5, 6]
  var last_listen = 0
  for request in before + [:listen] + after {
    match request {
      :listen => {
        last_listen = replies.size
        lines.push("LISTEN")
      }
      :acknowledge(number) => {
        waiting.retain(other => other != number)
        lines.push("ACK {number}")
      }
      :mistype => lines.push("ACK")
    }

    replies.push(if request is :mistype { "ERR syntax" } else { "OK" })
  }

  with_inbox(6, if are_large { 40_000 } else { 1 }, () => {
    var answered = List<Text>(), numbers = List<Int>()
    for line in read_to_end(pipe("amal", lines.join("\n"))).lines() {
      if line == "OK" or line.starts_with("ERR ") { answered.push(line) }
      if answered.size > last_listen { numbers.append(numbers_in(line)) }
    }

    expect answered == replies

    // One that's acknowledged after the LISTEN may have been sent by then.
    expect numbers.is_sorted() and numbers.filter(number => waiting.has(number)) == waiting
    expect waiting_for("amal") == waiting
  })
}

test "the broker doesn't stay for circulars that are published while a script reads" {
  with_inbox(6, 40_000, () => {
    expect send("desk", "PUBLISH other 2024 4711 Fees rise.") == "OK 7"
    socket = pipe("amal", "LISTEN")
    wait(1s)
    expect send("desk", "PUBLISH later 2024 5610 Fees rise.") == "OK 8"
    expect numbers_in(read_to_end(socket)) == [1, 2, 3, 4, 5, 6]
  })
}

test "a script gets the reissue of a notice that's replaced before its turn" {
  with_inbox(6, 40_000, () => {
    expect send("desk", "PUBLISH replaced 2025 7310 Fees rise.") == "OK 7"
    expect send("desk", "PUBLISH last 2024 5610 Fees rise.") == "OK 8"
    socket = pipe("amal", "LISTEN")
    wait(1s)
    table = "SPLIT 5610 INTO 5611,5612; MERGE 4711,4719 INTO 4710; RETIRE 7310; ADD 7310"
    expect correct("2025", table) == "OK 1\n9 replaced 1"
    expect send("desk", "PUBLISH later 2024 5610 Fees rise.") == "OK 10"
    expect numbers_in(read_to_end(socket)) == [1, 2, 3, 4, 5, 6, 8, 9]
  })
}

// ## When the broker ends it

test "a listener who has everything gets an ordinary close, after an error or at a shutdown" {
  with_inbox(2, 1, () => {
    socket = net.connect("127.0.0.1", 8090)
    socket.add("AGENT {token_of("amal")}\nLISTEN\n")
    wait(1s)
    (line, last) =
      each(("", "END"), ("HELLO\n", "ERR unknown"), ("x".repeat(70_000), "ERR too-long"))
    if line.is_empty() { send_sigterm() } else { socket.add(line) }
    text = read_to_end(socket)
    expect numbers_in(text) == [1, 2] and text.lines().last() == last
  })
}

test "a shutdown doesn't wait for a listening agent" {
  with_subscriber(() => {
    expect send("amal", "LISTEN") == "OK"
    since = checkpoint()
    send_sigterm()
    expect since.exit_codes() == [0]
    expect checkpoint().at - since.at < 1_000
  })
}

test "a script that's reading when the broker is shut down still gets its whole inbox" {
  with_inbox(6, 40_000, () => {
    // The second keeps the broker from reading as far as the close until after the signal.
    socket = pipe("amal", each("LISTEN", "LISTEN\nACK 7\nACK 8\nACK 9"))
    wait(1s)
    (_, text) = tasks.all(
      () => send_sigterm(),
      () => {
        _ = tasks.sleep(100ms)
        read_to_end(socket)
      },
    )

    expect numbers_in(text) == [1, 2, 3, 4, 5, 6]
  })
}

test "a script that's cut off gets a reset, so it can't take a part of its inbox for the whole" {
  with_inbox(6, 40_000, () => {
    socket = pipe("amal", "LISTEN")
    wait(1s)
    match each("stops reading", "shutdown", "crash") {
      "stops reading" => wait(65s)
      "shutdown" => send_sigterm()
      else => kill()
    }

    expect read_to_end(socket) fails
    start([])
    expect waiting_for("amal") == [1, 2, 3, 4, 5, 6]
  })
}

type Ending = crash | shutdown | stall
type Closing = at_once | just_before | not_yet

test "however and whenever a listener is cut off, an ordinary close follows only its whole inbox" {
  ending = each(Ending.all)
  closing = each(Closing.all)
  more_input = each("", "ACK 7\nACK 8\nACK 9\n", "ACK")
  delay = each(0ms, 1s)
  with_inbox(6, each(1, 40_000), () => {
    socket = net.connect("127.0.0.1", 8090)
    socket.add("AGENT {token_of("amal")}\nLISTEN\n{more_input}")
    if closing is :at_once { Net.shutdown(socket) }
    wait(delay)
    if closing is :just_before { Net.shutdown(socket) }

    (_, text) = tasks.all(
      () => match ending {
        :crash => kill()
        :shutdown => send_sigterm()
        :stall => {}
      },
      () => {
        _ = tasks.sleep(if ending is :stall { 40s } else { 100ms })
        some(read_to_end(socket)) catch _ { none }
      },
    )

    if text is some(whole) and whole.starts_with("OK\nOK") {
      expect numbers_in(whole) == [1, 2, 3, 4, 5, 6] and whole.count("\nEND") == 6
    }
  })
}
