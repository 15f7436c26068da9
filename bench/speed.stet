// Times some work, and gives its speed in MB/s.

const rounds = 20

// The clock counts whole microseconds, so it can't time a much shorter round well.
const shortest_round = 1ms

type RoundTime = Duration where it >= shortest_round

// The fastest round is the one that the machine's other work disturbed least. A round repeats the
// work as often as it takes to be long enough.
pub fn best_speed<E>(size: Size, work: fn() fails E) -> F64 fails E {
  var best = 0.0, passes = 1, timed = 0
  while timed < rounds {
    start = Clock.monotonic()
    for _ in 0..passes { work() }
    if RoundTime.of(Clock.monotonic() - start) is some(time) {
      best = max(best, speed(size * passes, time))
      timed += 1
    } else {
      passes *= 2
    }
  }

  best
}

fn speed(size: Int, time: RoundTime) -> F64 { F64(size) / time.float_seconds() / 1e6 }
