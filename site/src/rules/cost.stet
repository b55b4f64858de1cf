// What a supplier charges. Scenes are sold whole, and a supplier's minimum applies to everything
// that's ordered from it in the season.
import ./need { Kilometers, Need }
import ./satellites { Dollars, Positive, Satellite }

// The fewest scenes that reach from one end of a side to the other.
pub fn scenes_along(side_km: Kilometers, satellite: Satellite) -> Positive {
  claim result * satellite.scene_km >= side_km
  claim (result - 1) * satellite.scene_km < side_km

  (side_km - 1) / satellite.scene_km + 1
}

// The scenes that it takes to photograph the whole area once.
pub fn scenes_a_pass(need: Need, satellite: Satellite) -> Positive {
  claim result
    == Int(need.width_km).ceil_div(satellite.scene_km)
      * Int(need.length_km).ceil_div(satellite.scene_km)
  claim result * satellite.scene_km * satellite.scene_km >= need.width_km * need.length_km

  scenes_along(need.width_km, satellite) * scenes_along(need.length_km, satellite)
}

pub fn pass_price(need: Need, satellite: Satellite) -> Dollars {
  scenes_a_pass(need, satellite) * satellite.scene_price
}

pub data Bill { scenes_taken: Int, scenes_charged: Int, cost: Dollars }

// The scenes that are paid for only to reach the minimum.
pub fn Bill.spare_scenes(self) -> Int { @scenes_charged - @scenes_taken }

// The scenes that a supplier charges for.
pub spec fn scenes_for(need: Need, satellite: Satellite, passes: Int) -> Int {
  if passes == 0 {
    0
  } else {
    max(passes * scenes_a_pass(need, satellite), satellite.minimum_scenes)
  }
}

pub fn bill_for(need: Need, satellite: Satellite, passes: Size) -> Bill {
  claim result.scenes_charged == scenes_for(need, satellite, passes)
  claim result.scenes_taken == passes * scenes_a_pass(need, satellite)
  claim result.cost == result.scenes_charged * satellite.scene_price

  // Every scene that's taken is paid for, and no order is under the minimum.
  claim result.scenes_charged >= result.scenes_taken
  claim if passes > 0 { result.scenes_charged >= satellite.minimum_scenes }

  // Nothing is paid beyond that, and a supplier who isn't used is paid nothing.
  claim result.scenes_charged == result.scenes_taken
    or result.scenes_charged == satellite.minimum_scenes
  claim if passes == 0 { result.cost == 0 }

  scenes_taken = passes * scenes_a_pass(need, satellite)
  scenes_charged = if passes == 0 { 0 } else { max(scenes_taken, satellite.minimum_scenes) }
  Bill { scenes_taken, scenes_charged, cost: scenes_charged * satellite.scene_price }
}
