// The title, the date and the count of sprigs, which lie over the sky.
import ./dialogs
import ./report { Report }
import ./viewpoint

pub view Banner(report: Report) {
  <header class="banner">
    <hgroup>
      <h1>"Hay Above the Tree Line"</h1>
      <div class="census">
        <p class="date">
          "{report.date} · {report.pikas.with_noun("pika", "pikas")}"
          if report.death_count > 0 { " · {report.death_count} lost so far" }
        </p>
        <button class="plain outlook" aria-haspopup="dialog" on.click={dialogs.show_roll(true)}>
          {report.outlook()}
        </button>
      </div>
      <p class="news">{report.news}</p>
      if report.trouble is some(trouble) {
        <button class="plain trouble" on.click={viewpoint.visit_den(trouble.den)}>
          {trouble.text}
        </button>
      }
    </hgroup>
    <dl class="panel tally" aria-label="Sprigs">
      <Count label="Growing" sprigs={report.tally.growing}/>
      <Count label="Carried" sprigs={report.tally.carried}/>
      <Count label="Stored" sprigs={report.tally.stored}/>
      <Count label="Eaten" sprigs={report.tally.eaten}/>
      <Count label="Spoiled" sprigs={report.tally.spoiled}/>
    </dl>
  </header>
}

view Count(label: Str, sprigs: Int) {
  <div><dt>{label}</dt><dd>{sprigs.with_commas()}</dd></div>
}
