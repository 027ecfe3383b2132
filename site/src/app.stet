// The page: a banknote on a desk.
import browser
import ./bench

view Page() {
  <main class="dark">
    <div class="desk"><Note/></div>
  </main>
}

view Note() {
  <div class="note">
    <canvas
      role="img"
      aria-label="A banknote, on which engraved lines grow across a clay relief"
      on.mount={bench.show_on(element)}
    ></canvas>
    if bench.has_gpu == false {
      <p class="alert" role="alert">"This page needs a browser that has WebGPU."</p>
    }
  </div>
}
