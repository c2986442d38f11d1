// Estimates the memory that the stored data takes, and that serving it takes. Each estimate is
// meant to be a little high. test/full.py tries them on the built broker.
part of state

// What a code takes in a set, which may be half empty.
fn bytes_for(code_size: Int) -> Int { 80 + 2 * code_size }

fn category_bytes(category: Category) -> Int { 40 + category.code.size }

// A row, and a key as long as an agent's name can be.
const row_bytes = 300

// ## Stored rows

fn StoredEdition.bytes(self) -> Int {
  items = @edition.codes.size + @edition.changed.size + @edition.links.size
  row_bytes + items * bytes_for(@longest_code)
}

fn Circular.bytes(self) -> Int {
  count = @scope.codes.size
  mean_code = min(max_name_size, max_line_size / max(count, 1))  // at most
  row_bytes + @wording.size + count * bytes_for(mean_code)
}

fn Delivery.bytes(self) -> Int { row_bytes + @named.sum(held => category_bytes(held)) }

fn Subscriber.bytes(self) -> Int {
  row_bytes + @subscriptions.sum(held => category_bytes(held.category))
}

// `before` is a copy from earlier in the same change.
pub fn State.growth_since(self, before: State) -> Int {
  Int(
    @editions.total_change(before.editions, stored => stored.bytes())
      + @subscribers.total_change(before.subscribers, subscriber => subscriber.bytes())
      + @circulars.total_change(before.circulars, circular => circular.bytes())
      + @inboxes.total_change(before.inboxes, delivery => delivery.bytes())
  )
}

// The growth of every change since the broker started, leaving out those that freed memory.
pub fn State.growth_so_far(self) -> Int { @growth.get(0) else 0 }

pub fn State.count_growth(edit self, bytes: Int) {
  claim identical(self, State { ..old self, growth: @growth })

  @growth.put(0, @growth_so_far() + bytes)
}

// ## Serving them

// Only larger rows are indexed by size, since there may be millions of small ones.
const small_circular_bytes = 16_384
const small_notice_matches = 16

fn State.largest_circular(self) -> Int {
  [first] =
    @circulars.all_by(it => it.size).reversed().limit(1).keys() else return small_circular_bytes
  @circulars.read(first, circular => circular.bytes()) else panic("it's in the index")
}

fn State.most_matches(self) -> Int {
  [key] = @inboxes.all_by(it => it.size).reversed().limit(1).keys() else return small_notice_matches
  @inboxes.read(key, delivery => delivery.named.size) else panic("it's in the index")
}

// The most that working out any one waiting notice takes.
pub fn State.bytes_to_write_notice(self) -> Int {
  stored = @editions.all().values()
  matches = @most_matches()

  // A trace looks at one code of each edition for each match, and one more for each fork.
  widest = matches + stored.sum(each => each.forks)
  var total = 3 * @largest_circular()
  for each in stored {
    trace = min(widest, each.edition.codes.size) * 4 * bytes_for(each.longest_code)
    step = " regrouped-into :".size + each.edition.name.size + each.longest_code
    total += trace + 4 * matches * step  // The text is copied as it's put together.
  }

  total
}

// The most that it takes to find who a circular with that many codes goes to. A repeat takes none.
pub fn State.bytes_to_publish(self, reference: Reference, codes: Int) -> Int {
  if @circulars.count_by(it => it.reference, reference) > 0 { return 0 }
  stored = @editions.all().values()
  widest = codes + stored.sum(each => each.forks)
  sets = stored.sum(each => min(widest, each.edition.codes.size) * bytes_for(each.longest_code))
  sets / 3 * 4  // They're built a code at a time, so they have more room to spare.
}

// The free memory that lets every agent read and acknowledge their notices. Any write may have to
// help rewrite the store's files, which reads each edition back to check it.
pub fn State.bytes_to_serve(self) -> Int {
  largest_edition = @editions.all().values().map(each => each.bytes()).max() else 0
  @bytes_to_write_notice() + 4 * largest_edition
}
