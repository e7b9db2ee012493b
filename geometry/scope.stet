// Which hazards a search looks at. They keep their numbers, whichever are left out.

pub table Scope | has_vessels: Bool | has_edges: Bool {
  everything    | true              | true
  vessels       | true              | false
  edges         | false             | true
}
