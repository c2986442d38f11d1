// Works out what replacing one table changes about a circular, and what an agent has to be told.
// It's proved against state/reissue_spec.stet.
part proofs/relevance_changes

import ./editions { Edition }
import ./names { Code }
import ./relevance { Category, Relevance, Scope, is_covered, overlaps, toward, verdict }
import ./state { is_changed, spec_calls_for_reissue, spec_reissue_matches }
import ./verdicts { IndexedHistory, Verdicts, are_right }

pub type Correction { pub readonly was: IndexedHistory, pub readonly now: IndexedHistory, at: Size }
  claim @at < @was.history.size and differ_only_at(@was.history, @now.history, @at)

spec fn differ_only_at(was: [Frozen<Edition>], now: [Frozen<Edition>], at: Size) -> Bool {
  was.size == now.size
    and every other in 0..was.size { other == at or identical(was[other], now[other]) }
}

pub fn Correction.new(
  history: [Frozen<Edition>],
  at: Size,
  edition: Frozen<Edition>,
) -> Correction {
  require at < history.size
  claim identical(result.was.history[..], history)
  claim identical(result.now.history[..], history.with_item_at(at, edition))

  was = IndexedHistory(history)
  now = was.with_edition(at, edition)
  Correction { was, now, at }
}

pub fn Correction.calls_for_reissue(self, scope: Scope) -> Bool {
  require scope.edition < @was.history.size
  claim result == spec_calls_for_reissue(@was.history, @now.history, scope)

  // Nothing changes on the circular's side of the table, and the editions on the far side all
  // follow from the first of them.
  prove every edition in 0..@was.history.size {
    if not is_beyond(scope, @at, edition) { agree_in(@was.history, @now.history, scope, edition) }
  } by {
    near_side_is_unchanged(@was.history, @now.history, @at, scope, edition)
  }

  if @at == 0 { return false }
  (near, far) = if scope.edition < @at { (@at - 1, @at) } else { (@at, @at - 1) }
  closer = @was.verdicts_in(scope, near)
  before = @was.step(scope, far, closer)
  after = @now.step(scope, far, closer)
  prove if before == after {
    every edition in 0..@was.history.size { agree_in(@was.history, @now.history, scope, edition) }
  } by {
    prove agree_in(@was.history, @now.history, scope, far)
    prove every edition in 0..@was.history.size {
      if is_beyond(scope, @at, edition) { agree_in(@was.history, @now.history, scope, edition) }
    } by {
      far_side_follows(@was.history, @now.history, @at, scope, edition)
    }
  }

  before != after
}

// What a correction does to one circular.
pub type Effect {
  pub readonly was: List<Frozen<Edition>>,
  pub readonly now: List<Frozen<Edition>>,
  pub readonly scope: Scope,
  before: List<Verdicts>,  // for each edition
  after: List<Verdicts>,
}
  claim @before.size == @was.size and @after.size == @now.size and @was.size == @now.size
  claim every at in 0..@was.size { are_right(@before[at], @was, @scope, at) }
  claim every at in 0..@now.size { are_right(@after[at], @now, @scope, at) }

pub fn Correction.effect_on(self, scope: Scope) -> Effect {
  require scope.edition < @was.history.size
  claim identical(result.was, @was.history) and identical(result.now, @now.history)
  claim identical(result.scope, scope)

  Effect {
    was: @was.history,
    now: @now.history,
    scope,
    before: @was.verdicts(scope),
    after: @now.verdicts(scope),
  }
}

fn Effect.verdicts_for(self, category: Category) -> (Relevance?, Relevance?) {
  require category.edition < @before.size
  claim result == (verdict(@was, @scope, category), verdict(@now, @scope, category))

  (@before[category.edition].get(category.code), @after[category.edition].get(category.code))
}

pub fn Effect.changes(self, category: Category) -> Bool {
  claim result == is_changed(@was, @now, @scope, category)

  (before, after) = @verdicts_for(category)
  before != after
}

pub fn Effect.changed_categories(self) -> List<Category> {
  claim every category: Category {
    result.has(category) == is_changed(@was, @now, @scope, category)
  }

  var changed = List<Category>()
  for edition in 0..@before.size {
    invariant every category: Category {
      changed.has(category)
        == (category.edition < edition and is_changed(@was, @now, @scope, category))
    }

    codes = differing_codes(@before[edition], @after[edition])
    changed.append(codes.map(code => Category { edition, code }))
  }

  changed
}

fn differing_codes(before: Verdicts, after: Verdicts) -> List<Code> {
  claim every code: Code { result.has(code) == (before.get(code) != after.get(code)) }

  before.keys().filter(code => after.get(code) != before.get(code))
    + after.keys().filter(code => not before.has(code))
}

pub fn Effect.reissue_matches(
  self,
  named: [Category],
  older: [Category],
  newer: [Category],
) -> List<Category> {
  claim result == spec_reissue_matches(@was, @now, @scope, named, older, newer)

  if not named.any(held => @changes(held)) and not older.any(held => @changes(held)) { return [] }
  is_named = Set.of(named)
  counting =
    named + older.filter(held => @verdicts_for(held) != (none, none) and not is_named.has(held))
  counting + newer.filter(held => @verdicts_for(held).1 is not none and not is_named.has(held))
}
