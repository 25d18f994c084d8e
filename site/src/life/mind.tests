fn errand_for(sprigs: Int) -> Errand {
  Errand { plot: 0, shortage: plan.Shortage { week: 30, sprigs } }
}

test "a pika wishes for the mildest flower that would cover its leanest week" {
  expect wish_for(Plan { first: 5, sprigs: [0] }, none, 0) == :clover
  expect wish_for(Plan { first: 20, sprigs: [0] }, none, 0) == :paintbrush
  expect wish_for(Plan { first: 39, sprigs: [3, 0] }, none, 0) == :gentian
}

test "it has no wish while it's keeping up, or once every week has a ration" {
  expect wish_for(Plan { first: 30, sprigs: [2, 1] }, errand_for(2), 0) is none
  expect wish_for(Plan { first: 30, sprigs: [3, 1] }, errand_for(3), 0) == :avens
  expect wish_for(Plan { first: 30, sprigs: [6, 6] }, none, 0) is none
}

test "it dawdles in spring, and not when the same work is left in autumn" {
  winter = Plan { first: 30, sprigs: [0, 0, 0, 0] }
  expect can_dawdle(winter, 0) and not can_dawdle(winter, 22 * 7)
}
