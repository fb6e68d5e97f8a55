// The words that are laid over the picture.
import ../art/rack
import ../art/scene { camera }
import ../hand { Target }
import ../rules/plan { Level, Rect }
import ../sim/readings { Gauges }
import ./words

// Pins its children to a place in the kitchen.
pub view Pin(x: F32, y: F32, children: view()) {
  <div
    class="pin"
    style.left="{F64((x - camera.top_left.x) / camera.size.x) * 100}%"
    style.top="{F64((y - camera.top_left.y) / camera.size.y) * 100}%"
  >
    children()
  </div>
}

// The temperature of each shelf's air, in the color that it has on the chart. Each label is behind
// its shelf, where no food can stand, and gives way to one that's carried past.
pub view ShelfTags(levels: List<Int>, foods: List<Rect>) {
  for level in Level.all {
    strip = plan.rect(0, level.space.top - 1, level.space.left, 5)
    if not foods.any(space => space.overlaps(strip)) {
      <Pin x={F32(strip.right) - 0.3} y={F32(strip.top + strip.bottom) / 2}>
        <span class="shelf level-{level.name}">{words.degrees(levels[Int(level)])}</span>
      </Pin>
    }
  }
}

// It goes above the thing that it names, unless that's too near the ceiling.
view Tag(space: Rect, name: Str, temperature: Int, remark: Str) {
  middle = F32((space.left + space.right).clamp(24, 2 * plan.columns - 24)) / 2

  <Pin x={middle} y={F32(if space.top < 7 { space.bottom + 4 } else { space.top - 4 })}>
    <p class="tag">
      <strong>"{name}, {words.degrees(temperature)}"</strong><small>{remark}</small>
    </p>
  </Pin>
}

// Says what the pointer is on.
pub view TargetTag(target: Target, gauges: Gauges, is_full: Bool) {
  match target {
    :food(item) => <Tag
      space={item.space}
      name={item.kind.label}
      temperature={item.temperature}
      remark={halo_remark(item.warm_seconds)}
    />
    :rack(kind) => <Tag
      space={rack.space_of(kind)}
      name={kind.label}
      temperature={kind.fresh_temperature(gauges.room_setting)}
      remark={if is_full { "Put something back first" } else { "Drag it onto a shelf" }}
    />
    :sensor => <Tag
      space={plan.rect(gauges.sensor.x, gauges.sensor.y - 1, 1, 3)}
      name="Sensor"
      temperature={gauges.sensor_reading}
      remark="Move it to fool the thermostat"
    />
    :air | :door => {}
  }
}

fn halo_remark(warm_seconds: Int) -> Text {
  if warm_seconds == 0 { "Never been warm" } else { "{words.rough_span(warm_seconds)} spent warm" }
}
