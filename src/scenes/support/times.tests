// The times that scenes are set at. All are in the past, since a scene's clock starts on
// 2027-03-01.

// Midnight on a day of June 2026.
pub fn june(day: Int) -> Moment { Moment.from_seconds(1_780_272_000) + 24h * (day - 1) }

expect "{june(1)}".starts_with("2026-06-01T00:00:00")

// 22:00 on a day of February 2027.
pub fn evening(day: Int) -> Moment { Moment.from_seconds(1_801_519_200) + 24h * (day - 1) }

expect "{evening(1)}".starts_with("2027-02-01T22:00:00")
