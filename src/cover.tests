fn verdicts_on(inputs: [List<Branch>]) -> List<Verdict> {
  choose(inputs.map(input => Frozen.of(copy input)), 8)
}

fn chosen_from(inputs: [List<Branch>]) -> List<Bool> {
  verdicts_on(inputs).map(verdict => verdict is :chosen)
}

expect chosen_from([]) == []
expect chosen_from([[]]) == [false]

test "of two inputs that reach the same branches, the shorter is chosen" {
  expect chosen_from([[1, 2], [2, 1]]) == [true, false]
}

test "a long input gives way to short ones that together reach its branches" {
  expect chosen_from([[1], [2], [1, 2]]) == [true, true, false]
}

test "a long input that's needed anyway makes short ones redundant" {
  expect chosen_from([[1], [2], [0, 1, 2], [7]]) == [false, false, true, true]
}

test "a short input is held in reserve, unless a shorter one outdoes it" {
  expect verdicts_on([[1], [1], [1, 2]]) == [:reserve, :outdone, :chosen]
}

type SmallBranch = u32 where it < 8

test "it drops the same inputs as trying each in turn does" (drawn: List<List<SmallBranch>>) {
  inputs = drawn.map(input => input.map(branch => Branch(branch)))
  var kept = List.filled(inputs.size, true)
  for i in reverse 0..inputs.size {
    kept[i] = false
    var others = Set<Branch>()
    for j, input in inputs {
      if kept[j] { others.extend(input) }
    }

    kept[i] = not inputs[i].all(branch => others.has(branch))
  }

  expect chosen_from(inputs) == kept
}

test "includes agrees with a set" (first: List<SmallBranch>, second: List<SmallBranch>) {
  whole = union(first.map(branch => Branch(branch)), [])
  part = union(second.map(branch => Branch(branch)), [])
  expect includes(whole, part) == Set.of(first).has_all(Set.of(second))
}
