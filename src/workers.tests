// How teams take turns on the workers, where each piece of a huge model takes a minute.
import server/scenarios { becomes_true, wait }
import ./scenes { create_model, is_ready, sign_up, upload }
import ./stand_in {
  TroubleByModel, Troubles, start_huge_fit, start_small_fit, tied_batch, with_stand_in,
}

with Troubles = TroubleByModel()

test "a team's backlog holds one worker, so three of them don't delay a small fit" with scenarios {
  with_stand_in(() => {
    for name in ["ann", "bo", "cy"] {
      team = sign_up(name)
      for _ in 0..6 { _ = start_huge_fit(team) }
    }

    // This tries while the backlogs' first maps are fitted, and again while those are tallied.
    di = sign_up("di")
    for pause in [10s, 5m] {
      wait(pause)
      small = start_small_fit(di)
      expect becomes_true(2s, () => is_ready(di, small))
    }
  })
}

test "a team's own models are fitted one at a time" with scenarios {
  with_stand_in(() => {
    ann = sign_up("ann")
    backlog = List.filled_by(2, _ => start_huge_fit(ann))

    // Each fit has five classes and a tally, so it takes six minutes.
    for (pause, ready_count) in [(5m + 30s, 0), (1m, 1), (5m, 1), (1m, 2)] {
      wait(pause)
      expect backlog.count(model => is_ready(ann, model)) == ready_count
    }
  })
}

test "when four teams hold every worker, a small fit gets the next that's free" with scenarios {
  with_stand_in(() => {
    for name in ["ann", "bo", "cy", "di"] { _ = start_huge_fit(sign_up(name)) }

    eve = sign_up("eve")
    small = start_small_fit(eve)
    wait(30s)
    expect not is_ready(eve, small)

    // Its maps are one piece, so it waits for just one of the others' pieces.
    expect becomes_true(32s, () => is_ready(eve, small))
  })
}

test "a small fit doesn't wait for a huge piece before each of its classes" with scenarios {
  with_stand_in(() => {
    for name in ["ann", "bo", "cy", "di"] { _ = start_huge_fit(sign_up(name)) }

    eve = sign_up("eve")
    small = start_small_fit(eve, 100)
    expect becomes_true(90s, () => is_ready(eve, small))
  })
}

test "a small fit's wait depends on the teams ahead of it, and not on its shape" with scenarios {
  set_time_limit(120s)
  with_stand_in(() => {
    busy_teams = each(3, 4, 8)
    for team in 0..busy_teams { _ = start_huge_fit(sign_up("team{team}")) }
    wait(each(10s, 4m + 10s))  // They're fitting their first maps, or four may be about to tally.

    eve = sign_up("eve")
    (class_count, sample_count) = each((2, 500), (30, 30), (1_000, 1))
    small = create_model(eve, class_count)
    expect upload(eve, small, tied_batch(class_count, sample_count)).status() == 201

    // It takes one turn for its maps and one for its table, and every four teams add a minute to
    // each.
    wait(2m * (busy_teams / 4) + 2s)
    expect is_ready(eve, small)
  })
}
