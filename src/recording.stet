// A recording once it has been read. parsing.stet reads its rows, timebases.stet judges its time
// stamps, and skips.stet takes out what the user asked to skip.

// A missing reading is a NaN, and so is one that's skipped. `skipped` counts only those, and is
// none if the user gave no range to skip.
pub data Column { name: Text, readings: List<F64>, skipped: Int? = none }

// `interval` is the seconds between rows, and `follows_gap` has an entry for each row.
pub data Recording { interval: F64, follows_gap: List<Bool>, columns: List<Column> }

// Why a file is refused.
pub data Invalid { reason: Text }
