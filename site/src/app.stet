// The page: the picture, with the controls and the figures laid over it.
import browser
import extra/gestures
import widgets/tooltips { Tooltips }
import ./page/banner { Banner }
import ./page/card { Card }
import ./page/controls
import ./page/guide { Guide }
import ./page/keys
import ./page/roll { Roll }
import ./page/session
import ./page/toolbar { Toolbar }

view Page() {
  <main class="dark" on.keydown={keys.press(event)}>
    <Picture/>
    // A press doesn't leave a dialog, so each of those has this handler too.
    <div on.pointerdown={controls.press_panel(event)}>
      if session.report is some(report) {
        <div class="dock">
          <Banner report={report}/>
          <Toolbar shift={report.shift}/>
          if session.portrait is some(portrait) { <Card portrait={portrait}/> }
        </div>
        if controls.shows_roll { <Roll report={report}/> }
      }
      if session.has_gpu == false {
        <p class="panel" role="alert">"This page needs a browser with WebGPU."</p>
      }
      if controls.shows_guide { <Guide/> }
      <Tooltips/>
    </div>
  </main>
}

view Picture() {
  // The part of the world that's shown, by which a test can tell where a den is in the window.
  live shown = controls.camera.view()

  <canvas
    data-view="{@shown.top_left.x} {@shown.top_left.y} {@shown.size.x} {@shown.size.y}"
    role="img"
    aria-label="A mountainside where pikas gather flowers into haypiles, and eat them under the snow."
    tabindex="0"
    class.looking={controls.tool is :look}
    class.snowing={controls.tool is :snow}
    on.mount={session.attach(element)}
    on.pointerdown={controls.press_picture(event)}
    on.pointermove={controls.move(event)}
    on.pointerup={controls.lift(event)}
    on.pointercancel={controls.cancel(event)}
    on.pointerleave={controls.leave()}
    on.wheel.prevent={controls.move_camera(gestures.wheel(event, always_zooms: true))}
    on.contextmenu={event.prevent_default()}
    on.keydown={controls.press_key(event)}
    on.blur={controls.stop_aiming()}
  ></canvas>
}
