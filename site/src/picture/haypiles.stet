// A haypile is drawn as its pika's plan: a fan with a spoke for each week of winter, from west to
// east. So a lean week shows as a notch, and the pile is eaten from one side to the other.
import math { pi }
import shading { Vec2, clamp, direction, random, saturate, vec2 }
import ../life/haypile
import ../life/place
import ../life/world { World }
import ../rules/calendar { weeks_per_year }
import ../rules/flora { Sprig }
import ../rules/larder { Hay }
import ../rules/slope { Den }
import ../rules/snow { Winter }
import ./sprigs { Stalk }

// How far the fan leans to each side, in radians.
const spread: F32 = 1.42

// These are free to change, since no spoke grows past the longest that life/haypile.stet allows.
const shortest_spoke: F32 = 2.8
const spoke_per_sprig: F32 = 0.62

pub fn stored(world: World) -> List<Stalk> {
  var stalks = List<Stalk>()
  for den in 0..slope.den_count {
    winter = snow.winter_ahead(world.ledger.today, slope.door_of(den), world.shift)
    stalks.append(fan(world.ledger.larders[den].pile, den, winter, world.exact_day()))
  }

  stalks
}

fn fan(pile: [Hay], den: Den, winter: Winter, day: F32) -> List<Stalk> {
  var heights = [0; weeks_per_year], stalks = List<Stalk>()
  door = place.door_of(den)
  for hay in pile {
    // Last winter's leftovers keep their places, under what's gathered for the same week this year.
    week = hay.week.floor_mod(weeks_per_year)
    head = door + place_in_fan(week, heights[week], winter, den)
    heights[week] += 1
    stalks.push(Stalk {
      species: hay.sprig.species,
      foot: head.mix(door, 0.5),
      head,
      size: haypile.flower_size,
      age: age_of(hay.sprig, day),
      shelter: 0.8,
    })
  }

  // The top of each spoke is drawn first, so that the flowers below it hide its stem.
  stalks.reverse()
  stalks
}

// Where the flower goes that has `height` others below it in its week.
fn place_in_fan(week: Int, height: Int, winter: Winter, den: Den) -> Vec2 {
  middle = F32(weeks_per_year + 1) / 2
  lean = clamp((F32(week) - middle) / F32(max(winter.end - winter.first, 12)) * 2, -1.1, 1.1)
  seed = (den * weeks_per_year + week) * 32 + height * 2
  angle = lean * spread + (random(seed) - 0.5) * 0.07
  spoke = min(shortest_spoke + F32(height) * spoke_per_sprig, haypile.longest_spoke)
  radius = spoke + (random(seed + 1) - 0.5) * haypile.scatter
  direction(angle - pi / 2) * vec2(radius, radius * haypile.squash)
}

pub fn age_of(sprig: Sprig, day: F32) -> F32 {
  saturate((day - F32(sprig.picked_on)) / F32(sprig.spoils_on() - sprig.picked_on))
}
