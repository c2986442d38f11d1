// Compares what one agent is sent, with and without another's data.
import server/scenarios
import ../main { with_server }
import ./client { correct, numbers_in, send, sign_in_agent }
import ./free_zone { add_sample_editions, with_signs_and_cafes, with_the_move, without_the_move }

with scenarios

// Returns all that Amal is sent, while another agent sends `secret` before each of her requests.
// That agent's name begins with hers, so their inboxes are next to each other.
fn sent_to_amal(secret: Str) -> List<Text> {
  var sent = List<Text>()
  with_server(() => {
    add_sample_editions()
    for name in ["amal", "amala"] { sign_in_agent(name, name) }

    requests = [
      "SUBSCRIPTIONS",
      "SUBSCRIBE 2024 5610",
      "SUBSCRIBE 2024 7310,5611",
      "UNSUBSCRIBE 2024 4711",
      "ACK 1",
      "LISTEN",
      "ACK 3",
      "SUBSCRIPTIONS",
      "EDITIONS\nCODES 2024",
      "LISTEN",
      "DONE C4\nDONE C5\nDONE C99",
    ]
    for index, request in requests {
      _ = send("amala", secret)
      sent.push(send("amal", request))
      code = ["5630", "4710"][index % 2]
      expect send("desk", "PUBLISH C{index} 2026 {code} Fees rise.") == "OK {index + 1}"
    }
  })

  sent
}

test "nothing that an agent is sent depends on what another holds or acknowledges" {
  alone = sent_to_amal("EDITIONS")
  expect numbers_in(alone[9]) == [9, 5, 7, 9]
  expect alone[10] == "OK 5\nOK 0\nOK 0"

  secret = each(
    "SUBSCRIBE 2024 4711,5610\nLISTEN",
    "SUBSCRIBE 2026 5630\nACK 5\nUNSUBSCRIBE 2024 5610",
    "SUBSCRIBE 2026 5630\nDONE C4",
  )
  expect sent_to_amal(secret) == alone
}

// Returns all that Amal is sent, when two corrections are accepted after Bilal has sent `secret`.
fn sent_to_amal_with_corrections(secret: Str) -> List<Text> {
  var sent = List<Text>()
  with_signs_and_cafes(without_the_move, () => {
    _ = send("bilal", secret)
    for table in ["MOVE 5610 TO 5611; ADD 5612; RETIRE 7310; ADD 7311", with_the_move] {
      expect correct("2025", table).starts_with("OK ")
      expect send("desk", "PUBLISH C{sent.size} 2024 7310 Fees rise.").starts_with("OK ")
      sent.push(send("amal", "TABLE 2025\nLISTEN"))
    }
  })

  sent
}

test "the numbers that a correction uses don't depend on what another agent holds" {
  alone = sent_to_amal_with_corrections("UNSUBSCRIBE 2024 5610\nACK 2")
  expect numbers_in(alone[0]) == [4]
  expect sent_to_amal_with_corrections(each("EDITIONS", "ACK 2", "UNSUBSCRIBE 2024 5610")) == alone
}
