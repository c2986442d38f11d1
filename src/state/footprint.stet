// Estimates the memory that the stored data takes, and that serving it takes. Each estimate is
// meant to be a little high. The numbers are round allowances and not exact sizes, so try any
// change to one on the built broker, with test/full.py and test/restart.py.
part of state

// A code in a set takes about 40 bytes and its text. That's doubled, as the set may be half empty.
fn bytes_for(code_size: Int) -> Int { 80 + 2 * code_size }

// A category in a list takes about the same, with no room to spare.
fn category_bytes(category: Category) -> Int { 40 + category.code.size }

// A row, and a key as long as an agent's name can be.
const row_bytes = 300

// ## Stored rows

fn StoredEdition.bytes(self) -> Int {
  items = @edition.codes.size + @edition.changed.size + @edition.links.size
  row_bytes + items * bytes_for(@longest_code)
}

fn Circular.bytes(self) -> Int {
  count = @scope.codes.size
  mean_code = min(max_name_size, max_line_size / max(count, 1))  // They all came on one line.
  row_bytes + @wording.size + count * bytes_for(mean_code)
}

fn WaitingNotice.bytes(self) -> Int { row_bytes + @named.sum(held => category_bytes(held)) }

fn Subscriber.bytes(self) -> Int {
  row_bytes + @subscriptions.sum(held => category_bytes(held.category))
}

// `before` is a copy from earlier in the same change.
pub fn State.growth_since(self, before: State) -> Int {
  Int(
    @editions.total_change(before.editions, stored => stored.bytes())
      + @subscribers.total_change(before.subscribers, subscriber => subscriber.bytes())
      + @circulars.total_change(before.circulars, circular => circular.bytes())
      + @inboxes.total_change(before.inboxes, notice => notice.bytes())
  )
}

// The growth of every change since the broker started, leaving out those that freed memory.
pub fn State.growth_so_far(self) -> Int { @growth.get(0) else 0 }

pub fn State.count_growth(edit self, bytes: Int) {
  claim identical(self, State { ..old self, growth: @growth })

  @growth.put(0, @growth_so_far() + bytes)
}

// ## Serving them

// Only larger rows are indexed by size, since there may be millions of small ones.
const small_circular_bytes = 16_384
const small_notice_matches = 16

fn State.largest_circular(self) -> Int {
  [first] =
    @circulars.all_by(it => it.size).reversed().limit(1).keys() else return small_circular_bytes
  @circulars.read(first, circular => circular.bytes()) else panic("it's in the index")
}

fn State.most_matches(self) -> Int {
  [key] = @inboxes.all_by(it => it.size).reversed().limit(1).keys() else return small_notice_matches
  @inboxes.read(key, notice => notice.named.size) else panic("it's in the index")
}

// Estimates a set for each edition, of the codes that this many can lead to there. Each fork can
// add a code to every set, but none can have more codes than its edition.
fn bytes_to_follow(stored: [StoredEdition], codes: Int) -> Int {
  widest = codes + stored.sum(each => each.forks)
  stored.sum(each => min(widest, each.edition.codes.size) * bytes_for(each.longest_code))
}

// The most that one edition adds to a MATCH line.
fn StoredEdition.longest_step(self) -> Int {
  " regrouped-into :".size + @edition.name.size + @longest_code
}

// A notice's circular is copied out of the store, into its heading and into its whole text.
const circular_copies = 3

// For each edition, a trace has a set of codes and a map from each to another code, which takes
// about as much as two more. The fourth allows for the sets that those are built from.
const sets_in_trace = 4

// The MATCH lines grow to as much as twice their size, and so does the text they're copied into.
const match_line_copies = 4

// The most that composing any one waiting notice takes.
pub fn State.bytes_to_compose_notice(self) -> Int {
  stored = @editions.all().values()
  matches = @most_matches()
  circular_copies * @largest_circular()
    + sets_in_trace * bytes_to_follow(stored, matches)
    + match_line_copies * matches * stored.sum(each => each.longest_step())
}

// The most that it takes to find who a circular with that many codes goes to. A repeat takes none.
pub fn State.bytes_to_publish(self, reference: Reference, codes: Int) -> Int {
  if @circulars.count_by(it => it.reference, reference) > 0 { return 0 }
  with_room_to_grow(bytes_to_follow(@editions.all().values(), codes))
}

// Adds a third, since a set that's built a code at a time has more room to spare.
fn with_room_to_grow(bytes: Int) -> Int { bytes / 3 * 4 }

// Any write may have to help rewrite the store's files, which encodes each edition and reads it
// back to check it. Both its bytes and the copy may have as much again to spare.
const edition_copies = 4

// The free memory that lets every agent read and acknowledge their notices.
pub fn State.bytes_to_serve(self) -> Int {
  largest_edition = @editions.all().values().map(each => each.bytes()).max() else 0
  @bytes_to_compose_notice() + edition_copies * largest_edition
}
