import ./order { WaitSeconds }
import ./wait { WaitState }

test "an old load keeps all that it had" (saved: LoadV1) {
  load = saved.upgraded()
  expect saved == LoadV1 {
    order: load.order,
    profile: load.profile,
    stage: load.stage,
    enrich_ticks_left: load.enrich_ticks_left,
    elapsed_ticks: load.elapsed_ticks,
    interruptions: load.interruptions,
    is_quench_spoiled: load.is_quench_spoiled,
    ticks_to_cooling: load.ticks_to_cooling,
    soaked_ticks: load.soaked_ticks,
    held_up_ticks: load.wait.ticks,
    soak_temperatures: load.soak_temperatures,
    is_spared: saved.is_spared,  // The next test has this.
    is_to_be_spared: load.wait.planned is :spare,
  }
}

test "an old load is only spared or parked if its limit had run out" {
  (wait_seconds, held_up_ticks, is_spared, state): (WaitSeconds?, Size, Bool, WaitState) = each(
    (none, 0, false, :within_limit),
    (61, 6, false, :within_limit),
    (61, 7, false, :parked),
    (61, 7, true, :spared),
  )

  order = Order { starting_carbon: 200, depth: 600, allowance: 50, wait_seconds }
  saved = LoadV1 { order, profile: Profile.uniform(200), held_up_ticks, is_spared }
  expect saved.upgraded().wait.state == state
}
