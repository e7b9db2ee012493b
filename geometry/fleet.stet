// All the tracks of a scene, with their sketches.

import vectors { vec2 }
import cpu/simd512
import ./scratch { with_room }
import ./sketch { Block, Grid, Interval, Sketch, marks }
import ./track { Path, Track, Vector }

pub type Fleet {
  pub readonly grid: Grid,
  pub readonly tracks: List<Track>,
  pub readonly sketches: List<Sketch>,
  pub readonly blocks: List<Block>,
} where sketches.size == tracks.size, tracks.size <= blocks.size * marks
  claim every i, drawn in @sketches { drawn.is_of(@tracks[i]) }

pub simd fn Fleet.new(take tracks: List<Track>, horizon: F64) -> Fleet {
  claim result.tracks.size == old tracks.size

  simd512.enable()
  grid = Grid { origin: middle(tracks), horizon }
  var sketches = with_room<Sketch>(tracks.size)
  for track in tracks { sketches.push(Sketch.new(track, grid)) }

  var blocks = List.filled(tracks.size.ceil_div(marks), Block {})
  for i, drawn in sketches { blocks[i / marks].put(i % marks, drawn) }
  Fleet { grid, tracks, sketches, blocks }
}

// A track from the start of a window on.
pub inline fn Fleet.path(self, index: Size, window: Interval) -> Path {
  proved require index < @tracks.size

  whole = @tracks[index]
  Path { hull: whole.hull, legs: whole.legs[@sketches[index].first_legs[window]..] }
}

// Sketches are sharpest near their origin. This is the median of a few positions, so that one stray
// report doesn't blur them all.
fn middle(tracks: [Track]) -> Vector {
  if tracks.is_empty() { return vec2(0.0, 0.0) }
  var x = [0.0; 7], y = [0.0; 7]
  for i in 0..7 {
    position = tracks[i * tracks.size / 7].legs[0].pose.position
    (x[i], y[i]) = (position.x, position.y)
  }

  x.sort()
  y.sort()
  vec2(x[3], y[3])
}
