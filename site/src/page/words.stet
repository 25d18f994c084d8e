// What the banner, the list and the card say. It's too much work to write that on every frame.
import ../life/world { World }
import ../rules/fate { Death }
import ./portrait { Portrait }
import ./report { Report }
import ./viewpoint

const longest_gap_ms = 150.0

pub var report: Report? = none
pub var portrait: Portrait? = none

// The world's day and its count of changes when they were written, and when they're next due.
var written_for = (0, 0)
var due_at = 0.0

pub fn keep_up_with(world: World, doomed: List<Death>?, now: F64) {
  if now < @due_at and not are_stale(world, doomed) { return }
  @report = Report(world, doomed)
  @portrait = viewpoint.chosen_den.map(den => Portrait(world, den, doomed))
  @written_for = (world.ledger.today, world.changes)
  @due_at = now + longest_gap_ms
}

// The words never lag behind an order, a morning's snow and deaths, the outlook or the choice of a
// den. Nor does the Feed button lag behind its pika's appetite.
fn are_stale(world: World, doomed: List<Death>?) -> Bool {
  @written_for != (world.ledger.today, world.changes)
    or @report?.doomed != doomed
    or @portrait?.den != viewpoint.chosen_den
    or @portrait?.can_feed != viewpoint.chosen_den.map(den => world.can_feed(den))
}
