// Figures that many tests expect. They're written out, and not worked out from the rules, so that a
// change to the rules shows.

// In cubic meters. A tap erupts for 15 ticks.
pub const erupted_per_tick = 1188
pub const erupted_per_tap = 17_820

// The green island is an empty sea whose middle was fed for its first 20 seconds.
pub const green_island_erupted = 1_425_600

// The dry cells in each century, oldest first. The small island was fed for 8 seconds, and the
// restless one is a volcano that was left to erupt by itself.
pub const green_island_coasts: List<Int> = [1243, 991, 801, 645]
pub const small_island_coasts: List<Int> = [322, 93, 19, 1]
pub const restless_coasts: List<Int> = [1413, 1162, 962, 1508, 2167, 1856, 1646, 1457, 1304, 1170]

// Those ten as the chart rounds them.
pub const restless_hectares: List<F64> = [14.1, 11.6, 9.6, 15.1, 21.7, 18.6, 16.5, 14.6, 13.0, 11.7]
