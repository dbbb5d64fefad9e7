// An instrument's steady clock, as the claims about steps, breaks and grids all describe it.

// Its tick k is at `origin + k * period`. Its times, and any jitter around them, are multiplied by
// `scale`, so they can be any fractions.
internal spec data SteadyClock { origin: Int, period: Int, scale: Int } where scale >= 1

// How far a stamp is after its tick's true time. It's negative if the stamp is early.
internal spec fn SteadyClock.stray(self, tick: Int, stamp: Int) -> Int {
  stamp * @scale - @origin - tick * @period
}

// Whether the values could be its stamps from tick 0 on, straying by at most the jitter each way.
internal spec fn SteadyClock.could_give(self, values: [Int], jitter: Int) -> Bool {
  every k in 0..values.size { -jitter <= @stray(k, values[k]) <= jitter }
}
