// How the page writes its numbers.
import ../rules/materials { degree }

pub fn degrees(temperature: Int) -> Text {
  tenths = (temperature * 10 + degree / 2).floor_div(degree)
  "{if tenths < 0 { "−" } else { "" }}{tenths.abs() / 10}.{tenths.abs() % 10}°"
}

pub fn span(seconds: Int) -> Text {
  minutes = seconds / 60
  if minutes == 0 { return "{seconds} s" }
  if minutes < 60 { "{minutes} min" } else { "{minutes / 60} h {(minutes % 60).zero_pad(2)}" }
}

pub fn exact_span(seconds: Int) -> Text {
  if seconds < 60 { "{seconds} s" } else { "{seconds / 60} min {seconds % 60} s" }
}

// Under an hour, it gives the seconds too, unless they're zero.
pub fn fine_span(seconds: Int) -> Text {
  if seconds < 3600 and seconds % 60 != 0 { exact_span(seconds) } else { span(seconds) }
}

const tenth_of_watt_hour = 360_000

// The nearest amount of heat that `energy` writes exactly.
pub fn rounded(heat: Int) -> Int {
  (heat + tenth_of_watt_hour / 2) / tenth_of_watt_hour * tenth_of_watt_hour
}

pub fn energy(heat: Int) -> Text {
  tenths = rounded(heat) / tenth_of_watt_hour
  "{tenths / 10}.{tenths % 10} Wh"
}

expect energy(9_000_000) == "2.5 Wh"
expect [3999, -40, -560, 21_049].map(degrees) == ["4.0°", "0.0°", "−0.6°", "21.0°"]
expect [59, 60, 3599, 3900].map(span) == ["59 s", "1 min", "59 min", "1 h 05"]
expect [3599, 3600, 3901].map(fine_span) == ["59 min 59 s", "1 h 00", "1 h 05"]
