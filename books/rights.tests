test "rights behave as a Set of them does" (first: List<Right>, second: List<Right>) {
  ours = Rights.of(first)
  theirs = Rights.of(second)
  expect Right.all.all(right => ours.has(right) == first.has(right))
  expect (ours == theirs) == (Set.of(first) == Set.of(second))
  expect ours.has_all(theirs) == Set.of(first).has_all(Set.of(second))
  expect ours.without(theirs) == Rights.of(Set.of(first).difference(Set.of(second)).keys())
}

expect Rights.all() == Rights.of(Right.all)
expect "{Rights.of([:redirect, :edit, :edit])} {Rights.of([])}" == "[edit, redirect] []"
