// What the page says about one den: its pika, and the winter that the pika has planned.
import ../life/pika { Feed, Pika, plan_for }
import ../life/world { World }
import ../rules/calendar
import ../rules/fate { Death }
import ../rules/flora { Species }
import ../rules/larder { Larder }
import ../rules/slope { Den }
import ../rules/stomach { most_energy }
import ./report { looking_ahead }

// A card tells of a feed for this many days, counting the day that it was made.
const days_of_thanks = 7

pub data Portion { species: Species, is_bitter: Bool }
pub data Week { key number: Int, portions: List<Portion>, is_leanest: Bool }

// `fullness` is a percentage, and an empty den has none. Its `fate` is that of its last pika.
pub data Portrait {
  den: Den,
  name: Text,
  fate: Text?,
  is_doomed: Bool,
  doing: Text,
  fullness: Int?,
  can_feed: Bool,
  ready: Int,
  bitter: Int,
  weeks: List<Week>,
  has_plenty: Bool,
}

pub fn Portrait.new(world: World, den: Den, doomed: List<Death>? = none) -> Portrait {
  (larder, today) = (world.ledger.larders[den], world.ledger.today)
  plan = plan_for(den, world.ledger, world.shift)
  leanest = plan.first_shortage(none)?.week
  var portrait = Portrait {
    den,
    name: "An empty den",
    fate: world.deaths.last_where(death => death.den == den)?.epitaph(),
    is_doomed: doomed?.any(death => death.den == den) == true,
    doing: "A young pika may settle here in early summer.",
    fullness: none,
    can_feed: world.can_feed(den),
    ready: larder.pile.count(hay => hay.sprig.taste(today) == :good),
    bitter: larder.pile.count(hay => hay.sprig.taste(today) == :bitter),
    weeks: List.filled_by(plan.sprigs.size, index => {
      number = plan.first + index
      Week { number, portions: portions_for(larder, number, today), is_leanest: leanest == number }
    }),
    has_plenty: leanest is none,
  }

  if world.pika_in(den) is some(pika) {
    (portrait.name, portrait.doing) = (pika.name, doing(pika, world))
    portrait.fullness = max(pika.stomach.energy, 0) * 100 / most_energy
    portrait.fate = outlook_for(den, doomed)

    // A pika that's snowed in can't gather, so no week is the one that it's gathering for.
    if pika.is_snowed_in(world.snow_row()) {
      for edit week in portrait.weeks { week.is_leanest = false }
    }
  }

  portrait
}

fn outlook_for(den: Den, doomed: List<Death>?) -> Text {
  deaths = doomed else return looking_ahead
  end = deaths.first_where(death => death.den == den)
    else return "Left alone, it will live another year."
  "Left alone, it will starve {end.when_and_why()}."
}

fn portions_for(larder: Larder, week: Int, today: Int) -> List<Portion> {
  (larder.pile + larder.mouth).filter(hay => hay.week == week).map(hay => Portion {
    species: hay.sprig.species,
    is_bitter: hay.sprig.taste(today) == :bitter,
  })
}

pub fn Week.month(self) -> Str { calendar.month_of(@number * calendar.days_per_week + 3) }

fn describe(feed: Feed) -> Text {
  donor = feed.donor else return "There's no hay to give."
  pile = "{donor.name else "an empty den"}'s haypile"
  if feed.sprigs == 0 { return "The hay in {pile} is still too bitter." }
  "Fed {feed.sprigs.with_noun("sprig", "sprigs")} from {pile}."
}

fn doing(pika: Pika, world: World) -> Text {
  if pika.last_feed is some(feed) and world.ledger.today < feed.day + days_of_thanks {
    return describe(feed)
  }

  carried = world.ledger.larders[pika.den].mouth.size
  is_snowed_in = pika.is_snowed_in(world.snow_row())
  match pika.task {
    :gather(plot) => "Gathering {world.ledger.plants[plot].species?.name else "hay"}."
    :graze(plot) => "Grazing on {world.ledger.plants[plot].species?.name else "flowers"}."
    _ if carried > 0 => "Carrying {carried.with_noun("sprig", "sprigs")} home."
    _ if is_snowed_in and pika.is_at_home() => "Snowed in, and wide awake."
    _ if is_snowed_in => "Running home through the snow."
    _ if pika.wish(world.snow_row()) is some(wish) => "Searching for {wish.name}."
    :explore(_) => "Exploring."
    :rest | :go_home => "Taking it easy."
  }
}
