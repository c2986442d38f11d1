// The rows that are saved, with their indexes and their upgrades from older builds.
part of state

// An edition, with what footprint.stet needs to know of it for every notice.
type StoredEdition {
  edition: Frozen<Edition>,
  longest_code: Int,
  forks: Int,  // how many of its links are part of a split or a merge
}

fn StoredEdition.new(edition: Frozen<Edition>) -> StoredEdition {
  claim identical(result.edition, edition)

  StoredEdition {
    edition,
    longest_code: edition.codes.map(code => code.size).max() else 0,
    forks: edition.links.count(link => link.change is :split | :merged | :regrouped),
  }
}

// An edition is read back with room to spare, which would leave less memory after a restart.
pub StoredEdition is StandIn {
  is_lossless = true

  fn stand_in(self) -> Frozen<Edition> { @edition }

  fn from_stand_in(take read_back: Frozen<Edition>) -> StoredEdition? {
    var edition: Edition = read_back
    edition.shrink_to_fit()
    StoredEdition(Frozen.of(edition))
  }
}

// `made_after` is the last number that had been given to a circular when it was made.
pub data Subscription { category: Category, made_after: Int }

data Subscriber { subscriptions: List<Subscription> }

pub Subscriber is store.Row {
  version = 2

  fn upgrade(take old: SubscriberV1) -> Subscriber {
    Subscriber {
      subscriptions: old.categories.map(category => Subscription { category, made_after: 0 }),
    }
  }
}

// These were saved without saying when they were made, so they count as older than every circular.
data SubscriberV1 { categories: List<Category> = [] }

pub SubscriberV1 is store.Row

pub data Circular { reference: Reference, scope: Scope, wording: Wording }

data CircularIndexes { reference: store.Index<Reference>, size: store.Index<Int> }

CircularIndexes is store.Indexes<Int, Circular> {
  fn add_keys(edit self, _number: Int, circular: Circular) {
    @reference.add_unique(circular.reference)
    bytes = circular.bytes()
    if bytes > small_circular_bytes { @size.add(bytes) }
  }
}

// The subscriptions that a notice names, which at first are those that its circular reached. They
// stay here if the agent drops them, so moving to a newer edition's codes loses nothing that's
// waiting. A reissue has its circular's first number.
data WaitingNotice { named: List<Category>, reissue_of: Int? = none } where not named.is_empty()

pub WaitingNotice is store.Row { named as "reached" }

data InboxIndexes { size: store.Index<Int> }

InboxIndexes is store.Indexes<(Text, Int), WaitingNotice> {
  fn add_keys(edit self, _key: (Text, Int), notice: WaitingNotice) {
    if notice.named.size > small_notice_matches { @size.add(notice.named.size) }
  }
}
