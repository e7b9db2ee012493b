import random
import ./samples { just_above, least_gap, random_fleet }

fn seen(fleet: Fleet, own: Int, window: Interval, watch: Watch, around: Watch) -> List<Int> {
  var nearby = Swaths.new(0), numbers = List<Int>()
  nearby.add_seen(fleet, own, window, around, :everything)
  nearby.each_seen(watch, (number, _) => numbers.push(number))
  numbers
}

fn watch_of(fleet: Fleet, own: Int, window: Interval, range: F32) -> Watch {
  Watch.new(fleet.sketches[own].window(window), fleet.sketches[own].shape, range)
}

test "a watch sees a vessel that comes barely within its range, and so does one around it" (
  seed: u32,
) {
  var rng = random.new(seed)
  fleet = random_fleet(edit rng, 80)
  for other in 0..80 {
    (own, window) = ((other + rng.between(1, 79)) % 80, rng.below(intervals))
    gap = least_gap(fleet, own, other, window * intervals, intervals)
    watch = watch_of(fleet, own, window, just_above(gap.ceiling))
    around = Watch.around([watch, watch_of(fleet, rng.below(80), window, 0.0)])
    found = seen(fleet, own, window, watch, around)
    expect found.has(other) and not found.has(own)
  }
}
