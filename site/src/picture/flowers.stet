// The sprigs that are still growing. Each one in the ledger is one in the picture.
import shading { random, saturate, smoothstep, vec2 }
import ../life/place
import ../rules/ledger { Ledger }
import ../rules/slope
import ./air { Air }
import ./sprigs { Stalk }

// Where each of a plant's sprigs holds its flower.
const heads = [vec2(0.05, -2.0), vec2(-0.8, -1.45), vec2(0.85, -1.3), vec2(-0.1, -0.85)]

pub fn growing(ledger: Ledger, day: F32) -> List<Stalk> {
  var stalks = List<Stalk>()
  for plot in 0..slope.plot_count {
    plant = ledger.plants[plot]
    species = plant.species else continue
    (foot, height) = (place.root_of(plot), 0.8 + random(plot + 9000) * 0.4)
    for k in 0..plant.sprigs {
      is_newest = k == plant.sprigs - 1
      grown = if is_newest { 0.3 + 0.7 * saturate(day - F32(plant.sprouted_on)) } else { 1 }
      stalks.push(Stalk {
        species,
        foot,
        head: foot + heads[k] * (height * grown),
        size: 0.43 * grown,
      })
    }
  }

  stalks
}

// A growing sprig bends in the wind, dries in autumn, and sinks as the snow reaches it.
pub fn in_the_weather(stalk: Stalk, air: Air) -> Stalk {
  standing = smoothstep(0.6, -1.2, air.snow_depth(stalk.foot))
  stem = stalk.head - stalk.foot
  bent = stem + vec2(air.wind(stalk.foot) * stem.y * -0.16, 0)
  Stalk {
    ..stalk,
    age: air.autumn * 0.55,
    head: stalk.foot + bent * max(standing, 0.01),
    size: stalk.size * max(standing, 0.01),
  }
}
