// Chooses a small set of inputs that reaches every branch that a larger set does.

const max_branch_count = 1_000_000

// A build's branches are numbered from 0 to one less than its count.
pub type BranchCount = Int where 1 <= it <= max_branch_count
pub type Branch = u32

// The branches that one input reached. They're shared, so that reading a row doesn't copy them.
pub type Branches = Frozen<List<Branch>>

pub fn no_branches() -> Branches { Frozen.of([]) }

// An input is `outdone` if shorter ones reach all of its branches. One in `reserve` is the shortest
// for some branch, but isn't needed while a longer one is chosen, so its turn may still come.
pub type Verdict = chosen | reserve | outdone

// Given each input's branches, shortest input first, returns which of them make the working set.
// It goes from the longest input to the shortest, and drops each one that the rest can do without.
pub fn choose(inputs: [Branches], branch_count: BranchCount) -> List<Verdict> {
  require every input in inputs {
    every branch in input { branch < branch_count }
  }

  claim result.size == inputs.size

  // No branch is lost.
  claim every i in 0..inputs.size {
    every branch in inputs[i] { is_reached(inputs, result, branch) }
  }

  // Each chosen input has a branch that no shorter input reaches, and no other chosen one.
  claim every i in 0..inputs.size {
    if result[i] is :chosen {
      any branch in inputs[i] { is_needed_for(inputs, result, i, branch) }
    }
  }

  claim every i in 0..inputs.size { (result[i] is :outdone) == is_outdone(inputs, i) }

  shortest = shortest_by_branch(inputs, branch_count)
  var verdicts = List.filled(inputs.size, Verdict.outdone)
  var covered = List.filled(branch_count, false)
  for i in reverse 0..inputs.size {
    invariant every branch in 0..branch_count {
      covered[branch] == is_reached(inputs, verdicts, branch)
    }

    invariant every branch in 0..branch_count {
      if i <= shortest[branch] < inputs.size { covered[branch] }
    }

    // Each input that has been visited is marked as outdone just if it is.
    invariant every j in i..inputs.size { (verdicts[j] is :outdone) == is_outdone(inputs, j) }

    if not inputs[i].any(branch => shortest[branch] == i) { continue }
    if inputs[i].any(branch => shortest[branch] == i and not covered[branch]) {
      verdicts[i] = :chosen
      set_all(edit covered, inputs[i], true)
    } else {
      verdicts[i] = :reserve
    }
  }

  verdicts
}

spec fn reaches(input: Branches, branch: Int) -> Bool {
  any each in input { each == branch }
}

spec fn is_reached(inputs: [Branches], verdicts: [Verdict], branch: Int) -> Bool {
  any i in 0..inputs.size {
    verdicts.get(i) is some(:chosen) and reaches(inputs[i], branch)
  }
}

spec fn is_outdone(inputs: [Branches], at: Int) -> Bool {
  require 0 <= at < inputs.size

  every branch in inputs[at] {
    any i in 0..at { reaches(inputs[i], branch) }
  }
}

spec fn is_needed_for(inputs: [Branches], verdicts: [Verdict], at: Int, branch: Int) -> Bool {
  every other in 0..inputs.size {
    if other != at and reaches(inputs[other], branch) {
      other > at and verdicts.get(other) is not some(:chosen)
    }
  }
}

// Returns the position of the first input that reaches each branch, or `inputs.size` if none does.
fn shortest_by_branch(inputs: [Branches], branch_count: BranchCount) -> List<Size> {
  require every input in inputs {
    every branch in input { branch < branch_count }
  }

  claim result.size == branch_count
  claim every branch in 0..branch_count { is_first(inputs, 0, result[branch], branch) }

  var shortest = List<Size>.filled(branch_count, inputs.size)
  for i in reverse 0..inputs.size { set_all(edit shortest, inputs[i], i) }

  shortest
}

spec fn is_first(inputs: [Branches], from: Size, at: Size, branch: Int) -> Bool {
  from <= at <= inputs.size
    and (at == inputs.size or reaches(inputs[at], branch))
    and every i in from..at { not reaches(inputs[i], branch) }
}

fn set_all<T: Plain + Equal>(edit by_branch: [T], input: Branches, value: T) {
  require every branch in input { branch < by_branch.size }
  claim every branch in 0..by_branch.size {
    by_branch[branch] == if reaches(input, branch) { value } else { (old by_branch)[branch] }
  }

  for branch in input { by_branch[branch] = value }
}

// Returns the branches that are in either list, in order, once each.
pub fn union(first: [Branch], second: [Branch]) -> Branches {
  claim every branch: Branch {
    result.has(branch) == (first.has(branch) or second.has(branch))
  }

  var all = first + second
  all.sort()
  all.dedup()
  Frozen.of(all)
}

// Returns whether every branch of `part` is in `whole`. Both have to be in order, once each.
pub fn includes(whole: [Branch], part: [Branch]) -> Bool {
  claim if result {
    every branch in part { whole.has(branch) }
  }

  var found = 0
  for branch in whole {
    invariant found <= part.size and every each in part[..found] { whole.has(each) }

    if found < part.size and part[found] == branch { found += 1 }
  }

  found == part.size
}
