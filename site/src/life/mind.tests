test "a pika wishes for the mildest flower that would cover its leanest week" {
  expect wish_for(Plan { first: 5, sprigs: [0] }, [], 0) == :clover
  expect wish_for(Plan { first: 20, sprigs: [0] }, [], 0) == :paintbrush
  expect wish_for(Plan { first: 39, sprigs: [3, 0] }, [], 0) == :gentian
}

test "it wishes for what a later week lacks, even while it has work to do for an earlier one" {
  expect wish_for(Plan { first: 15, sprigs: [3, 0, 0] }, [:daisy], 0) == :paintbrush
}

test "it has no wish while it's keeping up, has a flower that will do, or has a ration" {
  expect wish_for(Plan { first: 30, sprigs: [2, 1] }, [], 0) is none
  expect wish_for(Plan { first: 30, sprigs: [3, 1] }, [], 0) == :avens
  expect wish_for(Plan { first: 30, sprigs: [3, 1] }, [:gentian], 0) is none
  expect wish_for(Plan { first: 30, sprigs: [6, 6] }, [], 0) is none
}

test "it dawdles in spring, and not when the same work is left in autumn" {
  winter = Plan { first: 30, sprigs: [0, 0, 0, 0] }
  expect can_dawdle(winter, 0) and not can_dawdle(winter, 22 * 7)
}
