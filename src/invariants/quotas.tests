// Leaves Mia this many bytes of her quota. The sample's two measurements are hers, and count for
// 2,012 bytes.
fn sample_with_room(room: Size) -> State {
  var state = sample()
  size = (1 << 30) - 2012 - 1000 - room
  state.inputs.put("large", Input { rank: Rank { ..rank, size }, contributor: "mia" })
  state
}

test "a contributor's inputs and reports take at most 1 GiB" {
  message = "Your inputs and reports would take more than 1 GiB."
  nearly_full = sample_with_room(1005)
  expect broken_from(nearly_full, maintainer_role, state => add_own_input(edit state, 5)) is none
  expect broken_from(nearly_full, maintainer_role, state => add_own_input(edit state, 6)) == message

  full = sample_with_room(0)
  expect broken_from(full, maintainer_role, state => measure(edit state, "v1", "b", [1, 2]))
    == message
}

fn broken_by_a_candidate(before: State) -> Text? {
  broken_from(before, maintainer_role, state => state.candidates.put(("v1", "b"), candidate))
}

test "a build has room for 20,000 candidates, with 50 million branches between them" {
  message = "This build has too many inputs that are each the shortest for some branch."
  var full = sample()
  full.candidates.put(("v1", "a"), Candidate { rank, branches_reached: 49_999_999 })
  expect broken_by_a_candidate(full) is none
  full.candidates.put(("v1", "a"), Candidate { rank, branches_reached: 50_000_000 })
  expect broken_by_a_candidate(full) == message

  full = sample()
  for i in 1..20_000 { full.candidates.put(("v1", "{i}"), candidate) }
  expect broken_by_a_candidate(full) is none
  full.candidates.put(("v1", "a"), candidate)
  expect broken_by_a_candidate(full) == message
}
