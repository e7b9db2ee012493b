// An empty list with room for this many items. Scratch lists start at their usual size, since each
// size that one grows through costs a copy, and stays in the thread's heap.
pub inline fn with_room<T>(count: Int) -> List<T> {
  var list = List<T>()
  list.reserve_exact(count)
  list
}
