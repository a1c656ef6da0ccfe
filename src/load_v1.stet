// A load as it was saved before its wait had a type of its own. This only serves to open old data,
// so it must stay as it is.
import bytes { Bytes }
import ./carbon { Profile }
import ./load { Load, Stage }
import ./order { Order }
import ./units { Temperature }
import ./wait { Wait }

pub data LoadV1 {
  order: Order,
  profile: Profile,
  stage: Stage = :treating,
  enrich_ticks_left: Size = 0,
  elapsed_ticks: Size = 0,
  interruptions: Size = 0,
  is_quench_spoiled: Bool = false,
  ticks_to_cooling: Size = 0,
  soaked_ticks: Size = 0,
  held_up_ticks: Size = 0,
  soak_temperatures: List<Temperature> = [],
  is_spared: Bool = false,
  is_to_be_spared: Bool = false,
}

pub LoadV1 is Bytes { removed = ["keeps_soak"] }

pub fn LoadV1.upgraded(take self) -> Load {
  Load {
    order: @order,
    profile: @profile,
    stage: @stage,
    enrich_ticks_left: @enrich_ticks_left,
    elapsed_ticks: @elapsed_ticks,
    interruptions: @interruptions,
    is_quench_spoiled: @is_quench_spoiled,
    ticks_to_cooling: @ticks_to_cooling,
    soaked_ticks: @soaked_ticks,
    soak_temperatures: @soak_temperatures,
    wait: Wait.from_flags(@held_up_ticks, @order.wait_seconds, @is_spared, @is_to_be_spared),
  }
}
