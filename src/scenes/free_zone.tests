// The editions, agents and circulars that scenes start from.
import ../main { with_server }
import ./client { send, sign_in_agent, table_request }

// Restaurants (5610) are split, two kinds of shop are merged, and 7310 moves to make way for a new
// activity.
pub fn add_sample_editions() {
  expect send("desk", "EDITION 2024\nADD 4711,4719,5610,7310\nEND") == "OK"
  expect send(
    "desk",
    """
      EDITION 2025 AFTER 2024
      SPLIT 5610 INTO 5611,5612
      MERGE 4711,4719 INTO 4710
      END
      """,
  ) == "OK"
  expect send(
    "desk",
    """
      EDITION 2026 AFTER 2025
      MOVE 5612 TO 5630
      MOVE 7310 TO 7311
      ADD 7310
      END
      """,
  ) == "OK"
}

// Amal holds restaurants and 7310, as 2024 numbers them.
pub fn with_subscriber(scenario: fn()) {
  with_server(() => {
    add_sample_editions()
    sign_in_agent("amal", "amal")
    expect send("amal", "SUBSCRIBE 2024 5610,7310") == "OK"
    scenario()
  })
}

// Amal has notices 1 to `count`, and each is about `size` bytes.
pub fn with_inbox(count: Int, size: Size, scenario: fn()) {
  with_subscriber(() => {
    for n in 1..=count {
      expect send("desk", "PUBLISH C{n} 2024 5610 {"x".repeat(size)}") == "OK {n}"
    }

    scenario()
  })
}

// Two tables for 2025. Both split restaurants (5610), but the second loses the link between
// advertising's old and new codes.
pub const with_the_move = "SPLIT 5610 INTO 5611,5612; MOVE 7310 TO 7311"
pub const without_the_move = "SPLIT 5610 INTO 5612,5611; RETIRE 7310; ADD 7311"

// 2024 has 5610, 7310 and 8510, and the table makes 2025. Amal, Bilal and Chen are signed in.
pub fn with_free_zone(table: Str, scenario: fn()) {
  with_server(() => {
    for name in ["amal", "bilal", "chen"] { sign_in_agent(name, name) }

    expect send("desk", "EDITION 2024\nADD 5610,7310,8510\nEND") == "OK"
    expect send("desk", table_request("EDITION 2025 AFTER 2024", table)) == "OK"
    scenario()
  })
}

// Amal holds 2024's 7310, and Bilal its 5610. FZ/1 is for advertising, and FZ/2 for cafés.
pub fn with_signs_and_cafes(table: Str, scenario: fn()) {
  with_free_zone(table, () => {
    expect send("amal", "SUBSCRIBE 2024 7310") == "OK"
    expect send("bilal", "SUBSCRIBE 2024 5610") == "OK"
    expect send("desk", "PUBLISH FZ/1 2025 7311 Signs.") == "OK 1"
    expect send("desk", "PUBLISH FZ/2 2025 5612 Cafés.") == "OK 2"
    scenario()
  })
}
