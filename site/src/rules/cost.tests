import ./samples { named, sample_need }

fn area(width_km: Kilometers, length_km: Kilometers) -> Need {
  Need { ..sample_need(), width_km, length_km }
}

// Weaver's scenes are 25 km square and cost $120, and it sells no fewer than 20.
expect scenes_a_pass(area(25, 25), named("Weaver")) == 1
expect scenes_a_pass(area(26, 25), named("Weaver")) == 2
expect scenes_a_pass(area(26, 51), named("Weaver")) == 6

test "a thin strip takes a row of scenes, though one would hold its square kilometers" {
  expect scenes_a_pass(area(1, 200), named("Weaver")) == 8
}

test "a small order is raised to the minimum" {
  bill = bill_for(area(26, 51), named("Weaver"), 3)
  expect bill == Bill { scenes_taken: 18, scenes_charged: 20, cost: 2400 }
  expect bill.spare_scenes() == 2
}

expect bill_for(area(26, 51), named("Weaver"), 4).cost == 2880
expect bill_for(area(26, 51), named("Weaver"), 0).cost == 0
