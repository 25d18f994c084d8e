import ../helpers/ledgers { bloom }

test "of two flowers that are about as near, only an exact measure picks the nearer" {
  (far, near) = (Plot(slope.door_of(5) + 6), Plot(slope.door_of(5) + 9))
  var ledger = Ledger(0)
  for plot in [far, near] { bloom(edit ledger, plot, :clover) }
  between = place.root_of(far).mix(place.root_of(near), 0.51)
  pika = Pika(5, "Tansy", 0, between)
  expect nearest_meal(pika, [far, near], :exact, ledger, 0) == near
  expect nearest_meal(pika, [far, near], :rounded, ledger, 0) == far
}
