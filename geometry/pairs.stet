// Finds the closest approach of each pair of tracks.

import ./solver { Approach, Label, Path, Solver }
import ./track { Hull, Track }

// How the track at `later` passes each one before it, with her hull grown by `padding` all round.
pub fn approaches(
  tracks: [Track],
  later: Size,
  horizon: F64,
  padding: F64 = 0.0,
) -> List<Approach> {
  own = tracks[later]
  path = Path { hull: Hull { ..own.hull, radius: own.hull.radius + padding }, legs: own.legs }
  var search = Solver.new()
  for other, track in tracks[..later] {
    search.approaches.push(Approach {})
    search.add(
      Label { question: other, other },
      path,
      Path { hull: track.hull, legs: track.legs },
      0.0,
      horizon,
    )
  }

  search.finish()
  search.approaches
}
