import shading { Rgb, Vec2, abs, srgb }
import ../rules/packings { Packing }
import ../rules/plan { Spot }
import ../world { World }

fn is_red_halo(seen: Rgb) -> Bool {
  red = srgb(0xff3030)
  abs(seen.r - red.r) + abs(seen.g - red.g) + abs(seen.b - red.b) < 0.01
}

fn is_dark(seen: Rgb) -> Bool { seen.r + seen.g + seen.b < 0.1 }

test "each food has a dark edge and then its own halo, on every side of its own space" {
  set_time_limit(5m)
  (packing, lens) = (each(packings.ready_made), each(Lens.all))
  var packed = World()
  packed.apply(:repack(packing))
  packed.animate(1)
  var now = packed.snapshot()

  // The sensor is drawn over whatever it's in, so it's moved into the duct.
  now.gauges.sensor = Spot { x: 12, y: 20 }
  for k in 0..now.foods.size {
    now.foods[k].item.warm_seconds = 3600
    pile = in_the_slice(now, lens)
    kind = now.foods[k].item.kind
    half = vec2(F32(kind.width), F32(kind.height)) / 2
    for outward in [vec2(-1, 0), vec2(1, 0), vec2(0, -1), vec2(0, 1)] {
      edge = now.foods[k].corner + half + half * outward
      seen = List.filled_by(10, n => shapes.color_of_pile(pile, edge - outward * (F32(n + 1) / 20)))
      expect seen.any(is_red_halo) and is_dark(seen[0])
    }

    now.foods[k].item.warm_seconds = 0
  }
}

test "the coil's cover is drawn whenever it's shut, even if the door is too" {
  var now = World().snapshot()
  now.gauges.is_coil_covered = each(false, true)
  (seen, foam) = (shapes.color_of_pile(in_the_slice(now, :kitchen), vec2(15.3, 47)), srgb(0xf2dfae))
  expect (abs(seen.r - foam.r) + abs(seen.b - foam.b) < 0.01) == now.gauges.is_coil_covered
}

test "the motor's lamp goes by whether it runs, and the sensor's by the thermostat" {
  var now = World().snapshot()
  (is_on, is_running) = each((false, false), (true, false), (true, true))
  (now.gauges.is_thermostat_on, now.gauges.is_running) = (is_on, is_running)
  lamps = [vec2(45.5, 46.5), vec2(23.5, 75)].map(at => {
    shapes.color_of_pile(in_the_slice(now, :kitchen), at)
  })

  expect lamps.map(seen => seen.r > 0.9) == [is_on, is_running]
}
