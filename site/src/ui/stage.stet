// The canvas, and the loop that paints it.
import browser
import gpu
import graphics
import ../art/scene { Scene }
import ./state

var screen: HTMLCanvasElement? = none
var has_gpu: Bool? = none

// A browser may take its GPU away, as after a long sleep, and then have none for a while.
task find_gpu {
  loop {
    @has_gpu = await gpu.start()
    if @has_gpu == true {
      await gpu.lost()
      @has_gpu = none
    }

    await sleep(2s)
  }
}

task paint {
  run while @has_gpu == true and @screen is some(canvas)

  var picture = Scene()
  loop {
    _ = await Window.next_frame()
    graphics.resize_to_display(canvas)
    if state.snapshot is some(now) { picture.draw(canvas, now) }
  }
}

pub view Stage() {
  <div class="stage">
    <canvas
      role="img"
      aria-label="A kitchen with a fridge cut open. Cold air shows blue, and warm air orange."
      on.mount={@screen = element}
    ></canvas>
    if @has_gpu == false {
      <p class="alert">"This page needs a browser that has WebGPU."</p>
    }
  </div>
}
