// How the page writes its numbers.
import ../rules/materials { degree }

pub fn degrees(temperature: Int) -> Text {
  tenths = (temperature * 10 + degree / 2).floor_div(degree)
  "{if tenths < 0 { "−" } else { "" }}{tenths.abs() / 10}.{tenths.abs() % 10}°"
}

pub fn span(seconds: Int) -> Text {
  minutes = seconds / 60
  if minutes == 0 { return "{seconds} s" }
  if minutes < 60 { "{minutes} min" } else { "{minutes / 60} h {(minutes % 60).zero_pad(2)}" }
}

// In watt-hours, from millijoules.
pub fn energy(heat: Int) -> Text { "{(F64(heat) / 3_600_000).to_fixed(1)} Wh" }

expect energy(9_000_000) == "2.5 Wh"
expect [3999, -40, -560, 21_049].map(degrees) == ["4.0°", "0.0°", "−0.6°", "21.0°"]
expect [59, 60, 3599, 3900].map(span) == ["59 s", "1 min", "59 min", "1 h 05"]
