// The card for the den that the viewer has chosen.
import icons { Icon }
import ../life/place
import ../rules/plan
import ../rules/slope
import ./orders
import ./portrait { Portrait, Week }
import ./viewpoint

pub view Card(portrait: Portrait) {
  // It keeps to the far side of the window from its den. If the window is upright, it's above a
  // den on the lower half of the slope, and below any other.
  live is_west = place.door_of(portrait.den).x > viewpoint.camera.center().x
  live is_above = slope.row_of(slope.door_of(portrait.den)) >= slope.rows / 2

  <div class="stage" class.west={@is_west} class.above={@is_above}>
    <div class="clearing"></div>
    // Each den gets a fresh panel, so that it's never scrolled past the outlook.
    <Panel key={portrait.den} portrait={portrait}/>
  </div>
}

view Panel(portrait: Portrait) {
  <aside class="panel den-card" aria-label="Chosen den">
    <header>
      <h2>{portrait.name}</h2>
      if portrait.fullness is some(percent) {
        <meter
          aria-label="How well fed"
          min="0"
          max="100"
          low="33"
          high="50"
          optimum="100"
          value={percent}
        ></meter>
        <button
          class="primary small"
          disabled={not portrait.can_feed}
          on.click={orders.feed_chosen_pika()}
        >
          "Feed"
        </button>
      }
      <button class="ghost icon small" aria-label="Close" on.click={viewpoint.choose_den(none)}>
        <Icon name={icons.x}/>
      </button>
    </header>
    if portrait.fate is some(fate) {
      <p class="fate" class.doomed={portrait.is_doomed}>{fate}</p>
    }
    <p class="doing">{portrait.doing}</p>
    if portrait.weeks.is_empty() {
      <p class="lean">"There are no weeks of winter to plan for."</p>
    }
    <Weeks weeks={portrait.weeks} has_plenty={portrait.has_plenty}/>
    <p class="key">
      <span><i class="portion daisy"></i>"{portrait.ready} ready to eat"</span>
      <span><i class="portion daisy bitter"></i>"{portrait.bitter} still bitter"</span>
    </p>
  </aside>
}

view Weeks(weeks: List<Week>, has_plenty: Bool) {
  first = weeks.first() else return
  last = weeks.last() else return

  <div class="weeks" role="img" aria-label="The sprigs set aside for each week of winter">
    for week in weeks {
      <div class="week" class.leanest={week.is_leanest}>
        for k, portion in week.portions key k {
          <i class="portion {portion.species.name}" class.bitter={portion.is_bitter}></i>
        }
      </div>
    }
  </div>
  <p class="months">
    <small>{first.month()}</small>
    <small>"{weeks.size.with_noun("week", "weeks")}, at {plan.ration} sprigs each"</small>
    <small>{last.month()}</small>
  </p>
  if weeks.first_where(week => week.is_leanest) is some(week) {
    <p class="lean">
      "Its leanest week is in {week.month()}, with {week.portions.size.with_noun("sprig", "sprigs")}."
    </p>
  } else if has_plenty {
    <p class="lean">"Every week has plenty."</p>
  }
}
