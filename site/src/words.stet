// How the page words its figures.
import ./rules/clock { time_text }
import ./rules/power { one_percent }
import ./rules/stalls { Stall }

pub fn kilowatts(watts: Int) -> Text { "{(F64(watts) / 1000.0).to_fixed(1)} kW" }

pub fn percent(light: Int) -> Text { "{(F64(light) / F64(one_percent)).to_fixed(1)}%" }

pub fn hours(stall: Stall) -> Text { "{time_text(stall.opens)}–{time_text(stall.closes)}" }

// Up to three names are spelled out. There's no answer if there are no names.
pub fn listed(names: [Text]) -> Text? {
  match names {
    [] => none
    [only] => only
    [first, second] => "{first} and {second}"
    [first, second, third] => "{first}, {second} and {third}"
    else => "{names[0]}, {names[1]} and {names.size - 2} others"
  }
}

expect listed(["Ali", "Idi", "Mosi", "Juma"]) == "Ali, Idi and 2 others"
