// Adding editions, and reading their codes and tables.
import tasks
import server/scenarios { close, power_loss, start }
import ../main { with_server }
import ./client {
  pipe_text, read_to_end, send, sign_in_agent, sign_in_staff, table_request, token_of,
}
import ./free_zone { add_sample_editions, with_free_zone, with_the_move }

with scenarios

test "an edition is listed, and survives a power failure" {
  with_server(() => {
    expect send("desk", "EDITION 2024\nADD 5610,4711\nEND") == "OK"
    expect send("desk", "EDITION 2024\nADD 4711\nEND") == "ERR exists 2024"

    power_loss()
    start([])
    sign_in_agent("later", "amal")
    expect send("later", "EDITIONS") == "OK 1\n2024"
    expect send("later", "CODES 2024") == "OK 2\n4711\n5610"
    expect send("later", "CODES 2025") == "ERR no-edition 2025"
  })
}

test "an agent can't add an edition" {
  with_server(() => {
    sign_in_agent("amal", "amal")
    expect send("amal", "EDITION 2024\nADD 4711\nEND") == "ERR forbidden\nERR unknown"
    expect send("desk", "EDITIONS") == "OK 0"
  })
}

test "each table leads from the latest edition to a new one" {
  with_server(() => {
    add_sample_editions()
    expect send("desk", "CODES 2026") == "OK 5\n4710\n5611\n5630\n7310\n7311"
    expect send("desk", "CODES 2024") == "OK 4\n4711\n4719\n5610\n7310"

    header = each("EDITION 2027", "EDITION 2027 AFTER 2025", "EDITION 2027 AFTER 1999")
    expect send("desk", "{header}\nEND") == "ERR not-latest"
  })
}

test "a table with a bad row, or with no end, is dropped whole" {
  with_server(() => {
    add_sample_editions()
    begun = "EDITION 2027 AFTER 2026\nRETIRE 4710"
    expect send("desk", "{begun}\nMOVE 5611\nADD 1\nEND") == "ERR bad-row 2"
    expect send("desk", "{begun}\nMOVE 5611 TO 5630\nEND") == "ERR taken 5630"
    expect send("desk", begun) == ""
    close("desk")

    sign_in_staff("again")
    expect send("again", "EDITIONS") == "OK 3\n2024\n2025\n2026"
  })
}

test "after a malformed EDITION or CORRECT line, the table's lines are taken as requests" {
  with_free_zone(with_the_move, () => {
    request = table_request(each("EDITION 2026 AFTR 2025", "CORRECT"), "MOVE 8510 TO 8511")
    expect read_to_end(pipe_text("STAFF {token_of("desk")}\n{request}\nEDITIONS\n"))
      == "OK\nERR syntax\nERR unknown"
    expect send("desk", "EDITIONS") == "OK 2\n2024\n2025"
  })
}

test "both roles can read a table" {
  with_server(() => {
    add_sample_editions()
    sign_in_agent("amal", "amal")
    for who in ["desk", "amal"] {
      expect send(who, "TABLE 2024") == "OK 4\nADD 4711\nADD 4719\nADD 5610\nADD 7310"
      expect send(who, "TABLE 2025") == "OK 2\nMERGE 4711,4719 INTO 4710\nSPLIT 5610 INTO 5611,5612"
      expect send(who, "TABLE 2030") == "ERR no-edition 2030"
    }
  })
}

test "a table's END may have a comment" {
  with_server(() => {
    expect send("desk", "EDITION 2024\nADD 1\nEND  # 2024\nPUBLISH C1 2024 1 Fees rise.")
      == "OK\nOK 1"
  })
}

// What may follow the words on a line of a table.
table Padding | text: Str {
  bare        | ""
  blanks      | " \t\r"
  comment     | "#END"
  spaced      | "  # ADD 9 # مطاعم"
}

test "comments and blanks change nothing, on any line of a table" (paddings: [Padding; 4]) {
  lines = ["ADD 1,2", "", "ADD END", "END"]
  padded = List.filled_by(lines.size, i => "{lines[i]}{paddings[i].text}\n").join("")
  with_server(() => {
    expect send("desk", "EDITION 2024\n{padded}CODES 2024") == "OK\nOK 3\n1\n2\nEND"
  })
}

test "of two tables that start from the same edition at once, only one is accepted" {
  with_server(() => {
    expect send("desk", "EDITION 2024\nADD 1\nEND") == "OK"
    for name in ["a", "b"] { sign_in_staff(name) }

    replies = simulate(only: [], () => {
      tasks.map(["a", "b"], name => send(name, "EDITION {name} AFTER 2024\nMOVE 1 TO {name}\nEND"))
    })

    expect replies.sorted() == ["ERR not-latest", "OK"]
  })
}
