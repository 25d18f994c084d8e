// What the page says about the whole slope.
import ../life/world { World }
import ../rules/calendar
import ../rules/fate { Death }
import ../rules/flora { Sprig }
import ../rules/ledger { Tally }
import ../rules/slope { Den }
import ../rules/snow { Shift, Winter }

const days_of_mourning = 14
const deaths_listed = 20

pub data Trouble { den: Den, text: Text }

// `doomed` is none while the page is looking ahead. `latest_deaths` has the latest first.
pub data Report {
  date: Text,
  pikas: Int,
  death_count: Int,
  tally: Tally,
  shift: Shift,
  news: Text,
  trouble: Trouble?,
  doomed: List<Death>?,
  latest_deaths: List<Death>,
}

pub fn Report.new(world: World, doomed: List<Death>? = none) -> Report {
  var latest_deaths = fate.latest_first(world.deaths)
  latest_deaths.truncate(deaths_listed)
  Report {
    date: calendar.date_of(world.ledger.today),
    pikas: world.pikas.size,
    death_count: world.deaths.size,
    tally: world.ledger.tally(),
    shift: world.shift,
    news: season(world),
    trouble: trouble(world, doomed else [], latest_deaths.first()),
    doomed,
    latest_deaths,
  }
}

pub const looking_ahead = "Looking ahead…"

pub fn Report.outlook(self) -> Text {
  doomed = @doomed else return looking_ahead
  if @pikas == 0 {
    "No pikas are left."
  } else if doomed.is_empty() {
    "Left alone, all will live another year."
  } else {
    "Left alone, {doomed.size} will starve within a year."
  }
}

// The trouble that most needs telling.
fn trouble(world: World, doomed: [Death], latest: Death?) -> Trouble? {
  for pika in world.pikas {
    if not pika.is_starving() or world.ledger.has_meal(pika.den) { continue }

    pile = world.ledger.larders[pika.den].pile
    cause = if pile.is_empty() { "with no hay left" } else { "beside hay that's still too bitter" }
    return Trouble { den: pika.den, text: "{pika.name} is starving, {cause}." }
  }

  if latest is some(death) and world.ledger.today < death.day + days_of_mourning {
    return Trouble { den: death.den, text: death.epitaph() }
  }

  // Of the pikas with a wish, the next to starve needs it most, or else the one with the least hay.
  (den, name, wish) = try world.pikas
    .filter_map(pika => (pika.den, pika.name, try pika.wish(world.snow_row())))
    .min_by(((home, _, _)) => {
      turn = doomed.find_where(death => death.den == home) else doomed.size
      (turn, world.ledger.larders[home].pile.size)
    })

  Trouble { den, text: "{name} can't find enough {wish.name}. Sow some near the den." }
}

fn season(world: World) -> Text {
  snowed_in = world.pikas.count(pika => pika.is_snowed_in(world.snow_row()))
  winters = world.pikas
    .map(pika => snow.winter_ahead(world.ledger.today, pika.door(), world.shift))
    .filter(winter => winter.first < winter.end)
  if world.pikas.is_empty() {
    "The dens are empty. Pikas will return when there's a summer, and mild flowers to graze."
  } else if snowed_in == world.pikas.size {
    "Wide awake under the snow, each pika eats through its hay from left to right."
  } else if snowed_in > 0 {
    "{snowed_in.with_noun("pika is", "pikas are")} snowed in, and living on hay."
  } else if winters.is_empty() {
    "With the snow this high, no pika has a winter to gather for."
  } else if winters.any(winter => is_close(winter, world.ledger.today)) {
    "Winter is close enough now for mild flowers to keep."
  } else {
    "Bitter flowers are gathered first. They'll have mellowed by winter."
  }
}

// Whether the winter begins before a daisy that's picked today would spoil.
fn is_close(winter: Winter, today: Int) -> Bool {
  winter.first == calendar.week_of(today)
    or Sprig { species: :daisy, picked_on: today }.covers(winter.first)
}
