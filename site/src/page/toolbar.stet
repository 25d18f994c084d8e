// The buttons along the bottom of the window.
import icons { Drawing, Icon }
import ../rules/flora { Species }
import ../rules/snow { Shift }
import ./controls { Pace, Tool }
import ./dialogs
import ./input
import ./viewpoint

pub table icon_of(species: Species) -> Drawing {
  :clover     => icons.clover
  :daisy      => icons.flower
  :paintbrush => icons.flame
  :avens      => icons.flower_2
  :gentian    => icons.star
}

table icon_of_pace(pace: Pace) -> Drawing {
  :paused => icons.pause
  :normal => icons.play
  :fast   => icons.fast_forward
}

pub fn keeping_qualities(species: Species) -> Text {
  taste = if species.is_mild() { "Mild" } else { "Bitter for {species.mellows} weeks" }
  "{taste}, and spoils at {species.keeps} weeks"
}

pub view Toolbar(shift: Shift) {
  <footer class="toolbar">
    <div class="panel" role="group" aria-label="Seeds">
      for species in Species.all {
        <ToolButton tool={:sow(species)} label={species.label} tip={keeping_qualities(species)}>
          <Icon name={icon_of(species)} class="petals {species.name}"/>
        </ToolButton>
      }
    </div>
    <div class="panel" role="group" aria-label="Snow">
      <ToolButton tool={:snow} label="Snow" tip="Drag the snow line up or down the slope">
        <Icon name={icons.snowflake}/>
      </ToolButton>
      <SnowSlider shift={shift}/>
    </div>
    <div class="panel" role="group" aria-label="Watching">
      <ToolButton tool={:look} label="Look" tip="Drag to look around. Scroll or pinch to zoom">
        <Icon name={icons.hand}/>
      </ToolButton>
      for pace in Pace.all {
        <button
          class="tool"
          aria-pressed={controls.pace == pace}
          on.click={controls.set_pace(pace)}
        >
          <Icon name={icon_of_pace(pace)}/>
          {pace.label}
        </button>
      }
      <button class="tool" on.click={dialogs.show_guide(true)}>
        <Icon name={icons.book_open}/>"Guide"
      </button>
    </div>
    if not input.has_touched and viewpoint.chosen_den is none {
      <p class="hint">
        <span class="panel">"Drag to sow flowers. Tap a haypile to see its pika's plan."</span>
      </p>
    }
  </footer>
}

view ToolButton(tool: Tool, label: Str, tip: Str, children: view()) {
  <button
    class="tool"
    aria-pressed={controls.tool == tool}
    data-tip={tip}
    on.click={controls.choose_tool(tool)}
  >
    children()
    {label}
  </button>
}

// A row of plots is about ten meters of mountain.
fn describe(shift: Shift) -> Text {
  "{shift.abs() * 10} m {if shift > 0 { "lower" } else { "higher" }}"
}

// A dialog can lie over the slider, so a double tap that closes one may end here.
view SnowSlider(shift: Shift) {
  <div
    class="snow-slider"
    on.pointerdown={input.press_slider(event)}
    on.keydown={input.press_slider_key()}
  >
    <input
      type="range"
      aria-label="Snow line"
      min={-snow.most_shift}
      max={snow.most_shift}
      value={shift}
      on.input={input.shift_snow(value)}
    />
    if shift == 0 {
      <small>"The usual snow line"</small>
    } else {
      <small>
        <output>{describe(shift)}</output>
        " · "
        <button class="link" on.click={input.shift_snow(0)}>"Reset"</button>
      </small>
    }
  </div>
}
