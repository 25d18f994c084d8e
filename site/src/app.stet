// The page: the picture, with the controls and the figures laid over it.
import browser
import ./page/session

view Page() {
  <main>
    <canvas
      role="img"
      aria-label="A mountainside where pikas gather flowers into haypiles, and eat them under the snow."
      on.mount={session.attach(element)}
    ></canvas>
    if session.has_gpu == false { <p role="alert">"This page needs a browser with WebGPU."</p> }
  </main>
}
