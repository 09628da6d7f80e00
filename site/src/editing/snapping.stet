// Pulls a dragged position to a round number, or to a place that matters.

// Gives the nearest magnet that's within reach, or else the nearest multiple of `step`.
pub fn snap(at: Int, step: Int, magnets: [Int] = [], reach: Int = 0) -> Int {
  nearest_magnet(at, magnets, reach) else (at + step / 2).floor_div(step) * step
}

pub fn nearest_magnet(at: Int, magnets: [Int], reach: Int) -> Int? {
  magnets.filter(magnet => (magnet - at).abs() <= reach).min_by(magnet => (magnet - at).abs())
}

expect [-4, -2, 2, 3, 8].map(at => snap(at, 6)) == [-6, 0, 0, 6, 6]
expect [9, 10, 12, 16].map(at => snap(at, 6, magnets: [14, 11], reach: 1)) == [12, 11, 11, 18]
