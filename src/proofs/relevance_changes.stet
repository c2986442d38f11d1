// Why one edition's verdicts settle whether a circular is reissued.
part of relevance_changes

// Whether the table that made edition `at` lies between the circular and this edition.
spec fn is_beyond(scope: Scope, at: Size, edition: Int) -> Bool {
  (scope.edition < at) != (edition < at)
}

spec fn agree_in(
  was: [Frozen<Edition>],
  now: [Frozen<Edition>],
  scope: Scope,
  edition: Size,
) -> Bool {
  every code: Code {
    overlaps(was, scope, edition, code) == overlaps(now, scope, edition, code)
      and is_covered(was, scope, edition, code) == is_covered(now, scope, edition, code)
  }
}

proof fn near_side_is_unchanged(
  was: [Frozen<Edition>],
  now: [Frozen<Edition>],
  at: Size,
  scope: Scope,
  edition: Size,
) {
  require differ_only_at(was, now, at) and scope.edition < was.size and edition < was.size
  require not is_beyond(scope, at, edition)
  decreases (edition - scope.edition).abs()
  claim agree_in(was, now, scope, edition)

  if edition != scope.edition {
    near_side_is_unchanged(was, now, at, scope, toward(scope.edition, edition))
  }
}

proof fn far_side_follows(
  was: [Frozen<Edition>],
  now: [Frozen<Edition>],
  at: Size,
  scope: Scope,
  edition: Size,
) {
  require differ_only_at(was, now, at) and scope.edition < was.size and edition < was.size
  require is_beyond(scope, at, edition)
  require agree_in(was, now, scope, if scope.edition < at { at } else { at - 1 })
  decreases (edition - scope.edition).abs()
  claim agree_in(was, now, scope, edition)

  closer = toward(scope.edition, edition)
  if is_beyond(scope, at, closer) { far_side_follows(was, now, at, scope, closer) }
}
