// The rules for countdowns. Together, they keep the time that an input has spent redundant from
// being lost or overstated. They share no code with src/countdowns.stet, which they check.
part of state

fn check_countdowns(before: State, after: State, edit tx: Tx) {
  // How long one lasts.
  tx.guard_rule(
    "a countdown runs for just one grace period in all",
    ends_are_fair(before, after, tx.now),
  )

  // Which inputs have one.
  tx.guard_rule(
    "an input that's pinned or in a working set has no countdown",
    only_unneeded_count_down(before, after),
  )
  tx.guard_rule(
    "a countdown doesn't start until its input is measured",
    only_measured_start(before, after),
  )
  tx.guard_rule(
    "only a pin or a working set cancels a countdown",
    only_needed_are_canceled(before, after),
  )

  // Which are running, paused and parked.
  tx.guard_rule("a running countdown isn't parked", only_paused_are_parked(before, after))
  tx.guard_rule(
    "countdowns pause when their build is replaced",
    pauses_are_timed(before, after, tx.now),
  )
  tx.guard_rule(
    "going back runs just the redundant inputs' countdowns, from where they were",
    going_back_resumes_all(before, after, tx.now),
  )
}

fn ends_are_fair(before: State, after: State, time: Moment) -> Bool {
  resumed = gone_back_to(before, after)
  after.inputs.all_changes(before.inputs, (_, was, now) => {
    countdown = now?.countdown else return true
    earlier = was?.countdown
    if countdown.build == earlier?.build and countdown.build != resumed {
      return countdown.ends == earlier?.ends
    }

    countdown.build == after.current_build and countdown.ends == fair_end(before, earlier, time)
  })
}

// A countdown that was running keeps its end, and one that resumes now is put off by as long as it
// was paused. Any other starts afresh.
fn fair_end(before: State, earlier: Countdown?, now: Moment) -> Moment {
  if earlier is some(running) and running.build == before.current_build {
    running.ends
  } else if earlier is some(paused) and before.replaced_at.get(paused.build) is some(paused_at) {
    max(paused.ends + (now - paused_at), now)
  } else {
    now + 1s * before.grace_seconds
  }
}

fn only_unneeded_count_down(before: State, after: State) -> Bool {
  after.inputs.all_changes(before.inputs, (id, _, _) => has_fair_countdown(after, id))
    and after.working.all_changes(before.working, ((_, id), _, _) => has_fair_countdown(after, id))
}

fn has_fair_countdown(state: State, id: InputId) -> Bool {
  input = state.inputs.get(id) else return true
  input.countdown is none or (input.pin is none and state.working.count_by(it => it.input, id) == 0)
}

// Otherwise an input could retire as soon as it was measured.
fn only_measured_start(before: State, after: State) -> Bool {
  after.inputs.all_changes(before.inputs, (id, was, now) => {
    countdown = now?.countdown else return true
    countdown.build == was?.countdown?.build or after.measurements.has((countdown.build, id))
  })
}

fn only_needed_are_canceled(before: State, after: State) -> Bool {
  after.inputs.all_changes(before.inputs, (id, was, now) => {
    input = now else return true
    was?.countdown is none
      or input.countdown is not none
      or input.pin is not none
      or after.working.count_by(it => it.input, id) > 0
  })
}

fn only_paused_are_parked(before: State, after: State) -> Bool {
  after.inputs.all_changes(before.inputs, (_, _, now) => {
    countdown = now?.countdown else return true
    not countdown.is_parked or countdown.build != after.current_build
  })
}

fn pauses_are_timed(before: State, after: State, time: Moment) -> Bool {
  State { current_build, replaced_at, .. } = after
  replaced = if current_build == before.current_build { none } else { before.current_build }
  is_timed = replaced is not some(name) or replaced_at.get(name) == time
  resumed = gone_back_to(before, after)
  others_stay = replaced_at.all_changes(before.replaced_at, (name, _, now) => {
    name == replaced or (name == resumed and now is none)
  })

  is_timed and others_stay
}

// A countdown runs just by being on the current build, so going back can make one wrong without
// touching its row. That's why this looks at every input.
fn going_back_resumes_all(before: State, after: State, time: Moment) -> Bool {
  name = gone_back_to(before, after) else return true
  after.inputs.all().keys().all(id => is_resumed(before, after, (name, id), time))
}

fn is_resumed(before: State, after: State, key: (Name, InputId), now: Moment) -> Bool {
  (build, id) = key
  input = after.inputs.get(id) else return true
  is_redundant = input.pin is none
    and after.measurements.has(key)
    and after.working.count_by(it => it.input, id) == 0
  if not is_redundant { return input.countdown?.build != build }
  input.countdown
    == Countdown { build, ends: fair_end(before, before.inputs.get(id)?.countdown, now) }
}

// Returns the older build that a change has made current, if any.
fn gone_back_to(before: State, after: State) -> Name? {
  name = try after.current_build
  if before.current_build != name and before.builds.has(name) { name } else { none }
}
