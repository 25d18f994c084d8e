// Finding a flower to graze.
import ../rules/ledger { Ledger }
import ../rules/slope { Plot }
import ./pika { Pika }
import ./place

// Whether the plot has a mild flower in bloom, which is in reach of this door.
pub fn is_meal(plot: Plot, door: Plot, ledger: Ledger, snow_row: Int) -> Bool {
  ledger.sprig_at(plot)?.species.is_mild() == true and slope.is_reachable(plot, door, snow_row)
}

// A starving pika measures exactly, since every step counts. One that's only peckish rounds down to
// whole units, so it takes the first of any flowers that are about as near. No rule asks for that,
// but without it pikas would graze other plants, and the whole world would take another course.
pub type Measure = exact | rounded

// Of these plots, the nearest to the pika that has a meal for it. The first wins a tie.
pub fn nearest_meal(
  pika: Pika,
  plots: [Plot],
  measure: Measure,
  ledger: Ledger,
  snow_row: Int,
) -> Plot? {
  spec meals = plots.filter(plot => is_meal(plot, pika.door(), ledger, snow_row))
  claim if result is some(found) { meals.has(found) } else { meals.is_empty() }
  claim every plot in meals {
    distance = pika.distance_to(place.root_of(plot))
    if measure is :exact and result is some(found) and not distance.is_nan() {
      pika.distance_to(place.root_of(found)) <= distance
    }
  }

  door = pika.door()
  plots.filter(plot => is_meal(plot, door, ledger, snow_row)).min_by(plot => {
    distance = pika.distance_to(place.root_of(plot))
    if measure is :rounded { distance.floor() } else { distance }
  })
}
