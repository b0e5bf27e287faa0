// Finds the first of a row of evenly spaced windows that a timer is due in, without visiting each.
// It's Euclid's algorithm on the spacing and the period, so it takes a few divisions.
import ./timers { Nanos, Period, Timer, Unbounded, max_nanos }

// The first begins at `start`, and each of the others a stride after the last.
pub data Windows { start: Int, stride: Int, width: Int }
  where 0 <= start <= 2 * max_nanos, 0 < width <= stride <= 2 * max_nanos

pub spec fn Windows.is_empty(self, index: Int, timer: Timer) -> Bool {
  every time in @start + index * @stride..@start + index * @stride + @width {
    not timer.is_due(time)
  }
}

// Going on by this many windows, and by some due times, moves the one this far against the other.
data Move { distance: Int, windows: Int }

// True if it takes at least `count` windows to close a gap without overshooting by the width, using
// any number of moves that go closer and any number that go back.
spec fn takes_at_least(count: Int, gap: Int, width: Int, closer: Move, back: Move) -> Bool {
  opaque

  every closers: Unbounded {
    every backs: Unbounded {
      if closers.value >= 0
          and backs.value >= 0
          and gap < closers.value * closer.distance - backs.value * back.distance <= gap + width {
        count <= closers.value * closer.windows + backs.value * back.windows
      }
    }
  }
}

// How many windows come before the first that the timer is due in, or `most` if that's fewer.
pub fn Windows.count_empty(self, timer: Timer, most: Nanos) -> Nanos {
  claim never panics
  claim terminates
  claim result <= most and every index in 0..result { @is_empty(index, timer) }

  // The gap is from the end of a window to a due time. The next window is a stride closer to that,
  // and the next due time is a period further away.
  first_gap = timer.first_due(@start) - @start - @width
  next_window = Move { distance: @stride, windows: 1 }
  next_due = Move { distance: timer.period, windows: 0 }

  var passed = 0, gap = first_gap, closer = next_window, back = next_due
  while gap >= 0 and passed < most and closer.distance > 0 {
    decreases closer.distance
    invariant every count in 0..most + 1 {
      if takes_at_least(count - passed, gap, @width, closer, back) {
        takes_at_least(count, first_gap, @width, next_window, next_due)
      }
    }

    // Nothing overflows, since neither move has more windows than the period has nanoseconds.
    invariant closer.distance * back.windows + back.distance * closer.windows == timer.period
    invariant gap < back.distance and 0 <= passed
    invariant 0 <= closer.distance <= 2 * max_nanos and 0 < back.distance <= 2 * max_nanos
    invariant 0 <= closer.windows <= timer.period and 0 <= back.windows <= timer.period

    // It has to cross the gap. If that overshoots the window, what's left is the same problem from
    // the other side. There the way closer is a move back, less as many closer ones as fit in it.
    crossing = (gap / closer.distance + 1) * closer.windows
    other_gap = closer.distance - 1 - gap % closer.distance - @width
    finer = Move {
      distance: back.distance % closer.distance,
      windows: back.windows + back.distance / closer.distance * closer.windows,
    }

    prove every count in 0..most + 1 {
      if takes_at_least(count - passed - crossing, other_gap, @width, finer, closer) {
        takes_at_least(count - passed, gap, @width, closer, back)
      }
    } by {
      other_side_is_the_same(count - passed, gap, @width, closer, back, finer)
    }

    (passed, gap, closer, back) = (passed + crossing, other_gap, finer, closer)
  }

  // If it can get no closer, it's never due in a window.
  empty = if gap < 0 { min(passed, most) } else { most }
  prove every index in 0..empty { @is_empty(index, timer) } by {
    is_empty_before(index, empty, self, timer, first_gap, next_window, next_due)
  }

  empty
}

proof fn moves_take(
  closers: Unbounded,
  backs: Unbounded,
  count: Int,
  gap: Int,
  width: Int,
  closer: Move,
  back: Move,
) {
  require takes_at_least(count, gap, width, closer, back), closers.value >= 0, backs.value >= 0
  require gap < closers.value * closer.distance - backs.value * back.distance <= gap + width
  claim count <= closers.value * closer.windows + backs.value * back.windows
}

proof fn other_side_is_the_same(
  count: Int,
  gap: Int,
  width: Int,
  closer: Move,
  back: Move,
  finer: Move,
) {
  spec crossing = gap / closer.distance + 1
  spec fitting = back.distance / closer.distance
  spec left = count - crossing * closer.windows
  spec other_gap = closer.distance - 1 - gap % closer.distance - width

  require gap >= 0, closer.distance > 0, back.distance > 0
  require finer.distance == back.distance % closer.distance
  require finer.windows == back.windows + fitting * closer.windows
  require takes_at_least(left, other_gap, width, finer, closer)

  claim takes_at_least(count, gap, width, closer, back)

  prove every closers: Unbounded {
    every backs: Unbounded {
      if closers.value >= 0
          and backs.value >= 0
          and gap < closers.value * closer.distance - backs.value * back.distance <= gap + width {
        count <= closers.value * closer.windows + backs.value * back.windows
      }
    }
  } by {
    spare = closers.value - crossing - backs.value * fitting
    prove spare * closer.distance
      == closers.value * closer.distance
        - backs.value * back.distance
        + backs.value * finer.distance
        - (gap - gap % closer.distance + closer.distance)
    mul_nonnegative(backs.value, finer.distance)
    prove spare >= 0
    moves_take(backs, Unbounded { value: spare }, left, other_gap, width, finer, closer)
  }
}

proof fn is_empty_before(
  index: Int,
  count: Int,
  windows: Windows,
  timer: Timer,
  gap: Int,
  closer: Move,
  back: Move,
) {
  spec first = windows.start + windows.width + gap
  spec start = windows.start + index * windows.stride

  require first >= windows.start, timer.is_due(first)
  require every time in windows.start..first { not timer.is_due(time) }
  require closer == Move { distance: windows.stride, windows: 1 }
  require back == Move { distance: timer.period, windows: 0 }
  require takes_at_least(count, gap, windows.width, closer, back), 0 <= index < count

  claim windows.is_empty(index, timer)

  prove every time in start..start + windows.width { not timer.is_due(time) } by {
    if timer.is_due(time) {
      periods = time / timer.period - first / timer.period
      prove time == first + periods * timer.period and periods >= 0
      moves_take(
        Unbounded { value: index },
        Unbounded { value: periods },
        count,
        gap,
        windows.width,
        closer,
        back,
      )
    }
  }
}
