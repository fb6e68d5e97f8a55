// The canvas, and the loop that paints it.
import browser
import gpu
import graphics
import shading { Vec2, vec2 }
import ../art/scene { Scene }
import ../sim/food
import ./state
import ./tags { ShelfTags, TargetTag }

var screen: HTMLCanvasElement? = none
var has_gpu: Bool? = none

// There's one hand, so while a pointer is down, any other finger is ignored.
var pressing: Int? = none

// A browser may take its GPU away, as after a long sleep, and then have none for a while.
task find_gpu {
  loop {
    @has_gpu = await gpu.start()
    if @has_gpu == true {
      await gpu.lost()
      @has_gpu = none
    }

    await sleep(2s)
  }
}

task paint {
  run while @has_gpu == true and @screen is some(canvas)

  var picture = Scene()
  loop {
    _ = await Window.next_frame()
    graphics.resize_to_display(canvas)
    if state.snapshot is some(now) { picture.draw(canvas, now, state.lens) }
  }
}

// The pointer's place in the kitchen's cells.
fn place_of(event: PointerEvent) -> Vec2 {
  uv = vec2(F32(event.x / max(event.width, 1)), F32(event.y / max(event.height, 1)))
  scene.camera.top_left + uv * scene.camera.size
}

fn press(event: PointerEvent) {
  if event.button != 0 or @pressing is not none { return }
  @pressing = event.id
  state.send(:press(place_of(event)))
}

fn follow(event: PointerEvent) {
  if @pressing is none or @pressing == event.id { state.send(:move_to(place_of(event))) }
}

fn release(event: PointerEvent) {
  if @pressing != event.id { return }
  @pressing = none
  state.send(:release)
}

pub view Stage() {
  <div class="stage">
    <canvas
      role="img"
      aria-label="A kitchen with a fridge cut open. Cold air shows blue, and warm air orange."
      on.mount={@screen = element}
      class.can-grab={state.snapshot is some(now) and now.target is not :air}
      on.pointerdown={press(event)}
      on.pointermove={follow(event)}
      on.pointerleave={follow(event)}
      on.pointerup={release(event)}
      on.pointercancel={release(event)}
    ></canvas>
    if state.snapshot is some(now) {
      <ShelfTags levels={now.gauges.levels} foods={now.foods.map(shown => shown.item.space)}/>
      <TargetTag
        target={now.target}
        gauges={now.gauges}
        is_full={now.foods.size == food.slot_count}
      />
    }
    if @has_gpu == false {
      <p class="alert">"This page needs a browser that has WebGPU."</p>
    }
  </div>
}
