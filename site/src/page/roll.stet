// The list of the pikas that will starve, and of those that have.
import ../rules/calendar
import ../rules/fate { Death }
import ../rules/slope { Den }
import ./dialogs { Frame }
import ./report { Report }
import ./viewpoint

pub view Roll(report: Report) {
  <Frame
    class="roll"
    title="Outlook"
    close_label="Close the list"
    on.close={dialogs.show_roll(false)}
  >
    <p>{report.outlook()}</p>
    <Deaths class="doomed" label="Will starve" deaths={report.doomed else []}/>
    <Deaths class="lost" label="Starved" deaths={report.latest_deaths}/>
  </Frame>
}

view Deaths(label: Str, deaths: List<Death>, ...section) {
  if deaths.is_empty() { return }

  <section ...>
    <h3>{label}</h3>
    // This gets the focus if its row goes, as a doomed pika's does when it dies.
    <div role="region" aria-label={label} tabindex="0">
      <table aria-label={label}>
        <thead>
          <tr>
            <th scope="col">"Pika"</th><th scope="col">"When"</th><th scope="col">"Cause"</th>
          </tr>
        </thead>
        <tbody>
          for death in deaths key (death.den, death.born_on) {
            <tr>
              <td>
                <button class="link row-link" on.click={visit(death.den)}>{death.name}</button>
              </td>
              <td>{calendar.date_of(death.day)}</td>
              <td>{death.cause.words}</td>
            </tr>
          }
        </tbody>
      </table>
    </div>
  </section>
}

fn visit(den: Den) {
  dialogs.show_roll(false)
  viewpoint.visit_den(den)
}
