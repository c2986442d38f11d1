// The editions, agents and circulars that scenes start from.
import ../main { with_server }
import ./client { send, sign_in_agent }

// Restaurants (5610) are split, two kinds of shop are merged, and 7310 moves to make way for a new
// activity.
pub fn add_sample_editions() {
  expect send("desk", "EDITION 2024\nADD 4711,4719,5610,7310\nEND") == "OK"
  expect send(
    "desk",
    """
      EDITION 2025 AFTER 2024
      SPLIT 5610 INTO 5611,5612
      MERGE 4711,4719 INTO 4710
      END
      """,
  ) == "OK"
  expect send(
    "desk",
    """
      EDITION 2026 AFTER 2025
      MOVE 5612 TO 5630
      MOVE 7310 TO 7311
      ADD 7310
      END
      """,
  ) == "OK"
}

// Amal holds restaurants and 7310, as 2024 numbers them.
pub fn with_subscriber(scenario: fn()) {
  with_server(() => {
    add_sample_editions()
    sign_in_agent("amal", "amal")
    expect send("amal", "SUBSCRIBE 2024 5610,7310") == "OK"
    scenario()
  })
}

// Amal has notices 1 to `count`, and each is about `size` bytes.
pub fn with_inbox(count: Int, size: Size, scenario: fn()) {
  with_subscriber(() => {
    for n in 1..=count {
      expect send("desk", "PUBLISH C{n} 2024 5610 {"x".repeat(size)}") == "OK {n}"
    }

    scenario()
  })
}
