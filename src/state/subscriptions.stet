// Reads and changes an agent's subscriptions.
part of state

// In the order that they were made.
pub fn State.held_by(self, agent: Str) -> List<Category> {
  claim identical(result[..], @spec_held_by(agent))

  @subscribers.read(agent, subscriber => subscriber.subscriptions.map(held => held.category))
    else []
}

pub spec fn State.spec_held_by(self, agent: Str) -> [Category] {
  @spec_subscriptions_of(agent).map(held => held.category)
}

pub spec fn State.spec_subscriptions_of(self, agent: Str) -> [Subscription] {
  if @subscribers.row(agent) is some(subscriber) { subscriber.subscriptions } else { [] }
}

fn State.subscriptions_of(self, agent: Str) -> List<Subscription> {
  claim identical(result[..], @spec_subscriptions_of(agent))

  @subscribers.get(agent)?.subscriptions else []
}

// Whether a request that gives this edition and these codes names the category.
spec fn State.is_named(self, category: Category, edition: EditionName, codes: Set<Code>) -> Bool {
  @position(edition) == category.edition and codes.has(category.code)
}

spec fn State.differs_only_in_subscriber(self, was: State, agent: Str) -> Bool {
  identical(self, State { ..was, subscribers: @subscribers }) and every other: Text {
    other == agent or identical(@subscribers.row(other), was.subscribers.row(other))
  }
}

pub fn State.subscribe(edit self, agent: Str, edition: EditionName, codes: Set<Code>) {
  claim @differs_only_in_subscriber(old self, agent)
  claim if fails { identical(self, old self) }

  // The agent holds what they did and the named codes, each once, and nothing else.
  claim if succeeds {
    @spec_held_by(agent).all_distinct(held => held) and every held: Category {
      @spec_held_by(agent).has(held)
        == ((old self).spec_held_by(agent).has(held) or @is_named(held, edition, codes))
    }
  }

  // A new subscription is dated now, and one that's already held keeps its date.
  claim if succeeds {
    every held in @spec_subscriptions_of(agent) {
      if (old self).spec_held_by(agent).has(held.category) {
        (old self).spec_subscriptions_of(agent).has(held)
      } else {
        held.made_after == @spec_last_number()
      }
    }
  }

  // It's refused only for an unknown edition or code, or over a quota.
  claim if succeeds { @has_codes(edition, codes) }
  claim if @has_codes(edition, codes)
      and (old self).spec_held_by(agent).size + codes.size <= max_subscriptions
      and (old self).has_room_for(agent) {
    succeeds
  }

  scope = @scope(edition, codes)
  subscriptions = with_scope(@subscriptions_of(agent), scope, @last_number())
  if subscriptions.size > max_subscriptions { fail Rejection.too_many(:subscriptions) }
  if not @subscribers.has(agent) and @subscribers.size() >= max_agents {
    fail Rejection.too_many(:agents)
  }

  @subscribers.put(agent, Subscriber { subscriptions })
}

fn with_scope(held: [Subscription], scope: Scope, now: Int) -> List<Subscription> {
  claim result.size <= held.size + scope.codes.size and result.all_distinct(each => each.category)
  claim every category: Category {
    has_category(result, category)
      == (has_category(held, category)
        or (category.edition == scope.edition and scope.codes.has(category.code)))
  }

  claim every each in result {
    if has_category(held, each.category) { held.has(each) } else { each.made_after == now }
  }

  var dates = Map.of(held, each => (each.category, each.made_after))
  for code in scope.codes {
    category = Category { edition: scope.edition, code }
    if not dates.has(category) { dates[category] = now }
  }

  dates.map((category, made_after) => Subscription { category, made_after })
}

spec fn has_category(held: [Subscription], category: Category) -> Bool {
  any each in held { each.category == category }
}

pub spec fn State.has_room_for(self, agent: Str) -> Bool {
  @subscribers.row(agent) is not none or @subscribers.count_in(:all) < max_agents
}

pub fn State.unsubscribe(edit self, agent: Str, edition: EditionName, codes: Set<Code>) {
  claim @differs_only_in_subscriber(old self, agent)
  claim if fails { identical(self, old self) }
  claim succeeds == @has_codes(edition, codes)

  // The agent holds what they did, apart from the named codes.
  claim if succeeds {
    every held: Category {
      @spec_held_by(agent).has(held)
        == ((old self).spec_held_by(agent).has(held) and not @is_named(held, edition, codes))
    }
  }

  // The rest keep their dates.
  claim every held in @spec_subscriptions_of(agent) {
    (old self).spec_subscriptions_of(agent).has(held)
  }

  scope = @scope(edition, codes)
  subscriptions = @subscriptions_of(agent).filter(held => {
    held.category.edition != scope.edition or not scope.codes.has(held.category.code)
  })

  if subscriptions.is_empty() {
    @subscribers.remove(agent)
  } else {
    @subscribers.put(agent, Subscriber { subscriptions })
  }
}
