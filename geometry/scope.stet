// Which hazards a search looks at. They keep their numbers, whichever are left out.

import ./track { Track }

pub table Scope           | has_vessels: Bool | has_stale_vessels: Bool | has_edges: Bool {
  everything              | true              | true                    | true
  vessels                 | true              | true                    | false
  edges                   | false             | false                   | true
  fresh_vessels_and_edges | true              | false                   | true
  fresh_vessels           | true              | false                   | false
}

pub inline fn Scope.has(self, vessel: Track) -> Bool {
  @has_vessels and (@has_stale_vessels or not vessel.is_stale)
}
