// How a scan's readings are laid out as a spectrum. The picture and its labels both go by this.
import ./rhythm { holding_every_kind }
import ./scan

// These take in every reading of a sweep, and the scale between them is logarithmic.
const lightest: F32 = 6
const heaviest: F32 = 68

// Each reading adds a bump that's 1 high, and whose sides are about this much of the spectrum wide.
const bump_width: F32 = 0.016

// The peaks are scaled down only once one is taller than this, so a few readings look like a few.
const full_height: F32 = 60

// How far across the spectrum a mass per charge is, from 0 to 1.
pub fn position(reading: F32) -> F32 { (reading / lightest).ln() / (heaviest / lightest).ln() }

// The peaks' heights, from 0 to 1, at the edges of some equal strips across the spectrum.
pub fn outline(readings: [F32], strips: Size) -> List<F32> {
  positions = readings.map(position)
  heights = List.filled_by(strips + 1, edge => {
    positions.sum(at => (-((F32(edge) / F32(strips) - at) / bump_width).powi(2)).exp())
  })

  tallest = max(heights.max() else 0, full_height)
  heights.map(height => height / tallest)
}

expect outline([], 2) == [0, 0, 0]
expect 0.03 < position(scan.reading_at(holding_every_kind)) and position(60) < 0.97

test "a peak is as tall as its readings are many" {
  heights = outline(List.filled(120, F32(12)) + List.filled(30, F32(48)), 7)
  expect heights[2].is_near(1, 0.01) and heights[6].is_near(0.25, 0.01) and heights[4] < 0.001
}
