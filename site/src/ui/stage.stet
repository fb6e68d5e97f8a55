// The canvas, and the loop that paints it.
import browser
import gpu
import graphics
import shading { Vec2, vec2 }
import ../art/air
import ../art/scene { Scene }
import ../gesture { Gesture, Point, Presser }
import ../rules/foods { most_foods }
import ../world { Input }
import ./state
import ./tags { Pin, ShelfTags, TargetTag }

var screen: HTMLCanvasElement? = none
var has_gpu: Bool? = none

// There's one hand, so while a pointer is down, the keys and any other finger are ignored.
var under_way: Gesture? = none

// Where the keyboard's hand is, in the kitchen's cells.
var ring = vec2(60.5, 40.5)

// A browser may take its GPU away, as after a long sleep, and then have none for a while.
task find_gpu {
  loop {
    @has_gpu = await gpu.start()
    if @has_gpu == true {
      await gpu.lost()
      @has_gpu = none
    }

    await sleep(2s)
  }
}

task paint {
  run while @has_gpu == true and @screen is some(canvas)

  var picture = Scene()
  loop {
    _ = await Window.next_frame()
    graphics.resize_to_display(canvas)
    if state.snapshot is some(now) { picture.draw(canvas, now, state.lens) }
  }
}

fn point_of(event: PointerEvent) -> Point {
  uv = vec2(F32(event.x / max(event.width, 1)), F32(event.y / max(event.height, 1)))
  Point {
    place: scene.camera.top_left + uv * scene.camera.size,
    finger_pixel: if event.touch { vec2(F32(event.client_x), F32(event.client_y)) } else { none },
  }
}

fn press(event: PointerEvent) {
  if event.button != 0 { return }
  end_gesture(:keyboard, :interrupt)
  start_gesture(:pointer(event.id), point_of(event))
}

fn move(event: PointerEvent) { follow(:pointer(event.id), point_of(event)) }

// A finger leaves as it lifts, and the label stays with what it tapped.
fn leave(event: PointerEvent) {
  if not event.touch { move(event) }
}

fn start_gesture(presser: Presser, point: Point) {
  if @under_way is not none { return }
  @under_way = Gesture(presser, point)
  state.send(:press(point.place))
}

fn follow(presser: Presser, point: Point) {
  if edit @under_way is some(pressed) {
    if pressed.presser == presser and pressed.follow(point) is some(input) { state.send(input) }
  } else {
    state.send(:move_to(point.place))
  }
}

fn end_gesture(presser: Presser, ending: Input) {
  if @under_way?.presser != presser { return }
  @under_way = none
  state.send(ending)
}

// The arrows move the ring, and Space or Enter takes hold or lets go, as a pointer's button does.
fn take_key(event: KeyEvent) {
  if event.ctrl or event.alt or event.meta { return }
  stride: F32 = if event.shift { 5 } else { 1 }
  match event.key {
    "ArrowLeft" => steer(vec2(-stride, 0))
    "ArrowRight" => steer(vec2(stride, 0))
    "ArrowUp" => steer(vec2(0, -stride))
    "ArrowDown" => steer(vec2(0, stride))
    " " | "Enter" => if not event.repeat {
      if @under_way is none {
        start_gesture(:keyboard, Point { place: @ring })
      } else {
        end_gesture(:keyboard, :release)
      }
    }
    else => return
  }

  event.prevent_default()
}

fn steer(by: Vec2) {
  @ring = (@ring + by).max(vec2(0.5, 0.5)).min(air.room_size - 0.5)
  follow(:keyboard, Point { place: @ring })
}

pub view Stage() {
  <div id="stage" class="stage">
    <canvas
      role="application"
      tabindex="0"
      aria-describedby="keys"
      aria-label="A kitchen with a fridge cut open. Cold air shows blue, and warm air orange."
      on.mount={@screen = element}
      class.can-grab={state.snapshot is some(now) and now.target is not :air}
      on.pointerdown={press(event)}
      on.pointermove={move(event)}
      on.pointerleave={leave(event)}
      on.pointerup={end_gesture(:pointer(event.id), :release)}
      on.pointercancel={end_gesture(:pointer(event.id), :interrupt)}
      on.keydown={take_key(event)}
      on.blur={end_gesture(:keyboard, :interrupt)}
    ></canvas>
    <div class="keyed">
      <Pin x={@ring.x} y={@ring.y}>
        <span class="ring" class.holding={@under_way?.presser == Presser.keyboard}></span>
      </Pin>
      <small id="keys">
        "The arrows move the ring, faster with Shift. Space takes hold and lets go."
      </small>
    </div>
    if state.snapshot is some(now) {
      <ShelfTags levels={now.gauges.levels} foods={now.foods.map(shown => shown.item.space)}/>
      <TargetTag target={now.target} gauges={now.gauges} is_full={now.foods.size == most_foods}/>
    }
    if @has_gpu == false {
      <p class="alert">"This page needs a browser that has WebGPU."</p>
    }
  </div>
}
