// How the page words its figures.
import ./rules/clock { time_text }
import ./rules/stalls { Stall }

pub fn kilowatts(watts: Int) -> Text { "{(F64(watts) / 1000.0).to_fixed(1)} kW" }

pub fn hours(stall: Stall) -> Text { "{time_text(stall.opens)}–{time_text(stall.closes)}" }
