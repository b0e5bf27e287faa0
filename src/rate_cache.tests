import ./model
import ./samples { PeriodUpTo6, SlackUpTo40, SmallTimer, horizon_of, plain }

type StretchUpTo4 = Int where 1 <= it <= 4

data Request { a: PeriodUpTo6, b: PeriodUpTo6, stretch: StretchUpTo4, slacks: List<SlackUpTo40> }

test "the cache gives the rate of timers that never stop, whatever came before" (
  requests: List<Request>,
) {
  var cache = RateCache.new()
  for request in requests {
    slacks = request.slacks.map(slack => Nanos(slack))
    for stretch in [request.stretch, request.stretch + 1] {
      timers = plain([request.a * stretch, request.b * stretch])
      horizon = horizon_of(timers)
      found = cache.rates_with(timers, horizon, slacks)
      expect found.size == slacks.size
      for at, slack in slacks { expect model.repeat_of(timers, slack).has_rate(found[at]) }
    }
  }
}

test "sets that differ only in their offsets or limits don't share a simulation" (
  a: SmallTimer,
  b: SmallTimer,
  slacks: [SlackUpTo40; 4],
) {
  var cache = RateCache.new()
  for stretch in [1, 2, 3] {
    for set in [
      plain([a.period * stretch, b.period * stretch]),
      [a.timer(stretch), b.timer(stretch)],
      [a.timer(stretch), Timer { ..b.timer(stretch), limit: 1 }],
      [Timer { ..a.timer(stretch), offset: a.timer().offset }, b.timer(stretch)],
    ] {
      horizon = horizon_of(set)
      found = cache.rates_with(set, horizon, slacks.map(slack => Nanos(slack)))
      for at, slack in slacks { expect model.repeat_of(set, slack).has_rate(found[at]) }
    }
  }
}
