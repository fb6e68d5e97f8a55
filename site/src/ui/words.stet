// How the page writes its numbers.
import ../rules/materials { degree, watt_hour }

pub fn degrees(temperature: Int) -> Text {
  tenths = (temperature * 10 + degree / 2).floor_div(degree)
  "{if tenths < 0 { "−" } else { "" }}{tenths.abs() / 10}.{tenths.abs() % 10}°"
}

// For a time that's still counting, or a round limit. From a minute up, it drops the seconds.
pub fn rough_span(seconds: Int) -> Text {
  minutes = seconds / 60
  if minutes == 0 { return "{seconds} s" }
  if minutes < 60 { "{minutes} min" } else { "{minutes / 60} h {(minutes % 60).zero_pad(2)}" }
}

// For a time that names a very second, as the end of a recovery does.
pub fn exact_span(seconds: Int) -> Text {
  if seconds < 60 { "{seconds} s" } else { "{seconds / 60} min {seconds % 60} s" }
}

// For a finished total. It's exact too, but leaves out "0 s" while it's under an hour.
pub fn total_span(seconds: Int) -> Text {
  if seconds < 3600 and seconds % 60 == 0 { rough_span(seconds) } else { exact_span(seconds) }
}

// For how long the door has been open, where the seconds stop mattering after an hour.
pub fn opening_span(seconds: Int) -> Text {
  if seconds < 3600 { total_span(seconds) } else { rough_span(seconds) }
}

const tenth_of_watt_hour = watt_hour / 10

// The nearest amount of heat that `energy` writes exactly.
pub fn rounded(heat: Int) -> Int {
  (heat + tenth_of_watt_hour / 2) / tenth_of_watt_hour * tenth_of_watt_hour
}

pub fn energy(heat: Int) -> Text {
  tenths = rounded(heat) / tenth_of_watt_hour
  "{tenths / 10}.{tenths % 10} Wh"
}

expect energy(9_000_000) == "2.5 Wh"
expect [3999, -40, -560, 21_049].map(degrees) == ["4.0°", "0.0°", "−0.6°", "21.0°"]

test "each way of writing a time: rough, exact, as a total and as an opening" {
  for (seconds, expected) in [
    (59, ["59 s", "59 s", "59 s", "59 s"]),
    (60, ["1 min", "1 min 0 s", "1 min", "1 min"]),
    (3599, ["59 min", "59 min 59 s", "59 min 59 s", "59 min 59 s"]),
    (3600, ["1 h 00", "60 min 0 s", "60 min 0 s", "1 h 00"]),
    (3900, ["1 h 05", "65 min 0 s", "65 min 0 s", "1 h 05"]),
    (3901, ["1 h 05", "65 min 1 s", "65 min 1 s", "1 h 05"]),
  ] {
    expect [rough_span(seconds), exact_span(seconds), total_span(seconds), opening_span(seconds)]
      == expected
  }
}
