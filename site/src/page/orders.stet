// The viewer's orders, which wait here until the next frame hands them to the world.
import ../life/world { Order }
import ./viewpoint

var waiting: List<Order> = []

pub fn give(order: Order) { @waiting.push(order) }

pub fn feed_chosen_pika() { give(:feed(viewpoint.chosen_den else return)) }

pub fn take_all() -> List<Order> { replace(edit @waiting, []) }
