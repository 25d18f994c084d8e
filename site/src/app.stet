// The page: the picture, with the controls and the figures laid over it.
import browser
import extra/gestures
import widgets/tooltips { Tooltips }
import ./page/banner { Banner }
import ./page/card { Card }
import ./page/controls
import ./page/dialogs
import ./page/guide { Guide }
import ./page/input
import ./page/keys
import ./page/roll { Roll }
import ./page/session
import ./page/toolbar { Toolbar }
import ./page/viewpoint
import ./page/words

view Page() {
  <main class="dark" on.keydown={keys.press(event)}>
    <Picture/>
    // The next press may be a repeat of any that lands in here.
    <div on.pointerdown={input.press_panel(event)}>
      if words.report is some(report) {
        <div class="dock">
          <Banner report={report}/>
          <Toolbar shift={report.shift}/>
          if words.portrait is some(portrait) { <Card portrait={portrait}/> }
        </div>
        if dialogs.shows_roll { <Roll report={report}/> }
      }
      if session.has_gpu == false {
        <p class="panel" role="alert">"This page needs a browser with WebGPU."</p>
      }
      if dialogs.shows_guide { <Guide/> }
      <Tooltips/>
    </div>
  </main>
}

view Picture() {
  // The part of the world that's shown, by which a test can tell where a den is in the window.
  live shown = viewpoint.camera.view()

  <canvas
    data-view="{@shown.top_left.x} {@shown.top_left.y} {@shown.size.x} {@shown.size.y}"
    role="img"
    aria-label="A mountainside where pikas gather flowers into haypiles, and eat them under the snow."
    tabindex="0"
    class.looking={controls.tool is :look}
    class.snowing={controls.tool is :snow}
    on.mount={session.attach(element)}
    on.pointerdown={input.press_picture(event)}
    on.pointermove={input.move(event)}
    on.pointerup={input.lift(event)}
    on.pointercancel={input.cancel(event)}
    on.pointerleave={input.leave()}
    on.wheel.prevent={viewpoint.drag(gestures.wheel(event, always_zooms: true))}
    on.contextmenu={event.prevent_default()}
    on.keydown={input.press_key(event)}
    on.blur={input.stop_aiming()}
  ></canvas>
}
