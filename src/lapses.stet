// Tracks when a recording's book has no mid-price. Each such stretch of time is a lapse.
import ./folds { Period }

pub type Lapses {
  ended: List<Period>,
  ongoing_since: Moment?,  // none while the book has a mid-price
}
  // The lapses are in order, and the book has a mid-price for a while between any two.
  claim every index, lapse in @ended {
    lapse.start < lapse.end
      and (every earlier in @ended[..index] { earlier.end < lapse.start })
      and if @ongoing_since is some(since) { lapse.end < since }
  }

// Whether a moment, in microseconds, is in a lapse.
pub spec fn Lapses.cover(self, moment: Int) -> Bool {
  (@ongoing_since is some(since) and since.micros() <= moment)
    or any lapse in @ended { lapse.start.micros() <= moment < lapse.end.micros() }
}

// Whether a lapse begins or ends after this time.
pub spec fn Lapses.change_after(self, time: Moment) -> Bool {
  (@ongoing_since is some(since) and since > time) or any lapse in @ended { lapse.end > time }
}

pub fn Lapses.new() -> Lapses { Lapses { ended: [], ongoing_since: none } }

// Notes whether the book has a mid-price from `time` on. Of notes that share a time, the last
// counts.
pub fn Lapses.note(edit self, time: Moment, has_mid: Bool) {
  proved require not @change_after(time)

  claim not @change_after(time)
  claim every moment: Int {
    @cover(moment) == if moment < time.micros() { (old self).cover(moment) } else { not has_mid }
  }

  if has_mid { @end(time) } else { @begin(time) }
}

fn Lapses.begin(edit self, time: Moment) {
  proved require not @change_after(time)

  if @ongoing_since is not none { return }

  // A lapse that ended at this very time goes on after all.
  if @ended.last() is some(last) and last.end == time {
    @ongoing_since = last.start
    _ = @ended.pop()
  } else {
    @ongoing_since = time
  }
}

fn Lapses.end(edit self, time: Moment) {
  // A lapse that began at this very time never was one.
  if @ongoing_since is some(start) and start < time { @ended.push(Period { start, end: time }) }
  @ongoing_since = none
}

// Returns the first moment from `start` on that's in no lapse, if there is one.
pub fn Lapses.first_moment_outside(self, start: Moment) -> Moment? {
  claim if result is some(found) { found >= start and not @cover(found.micros()) }
  claim every moment: Int {
    if moment >= start.micros() and not (result is some(found) and found.micros() <= moment) {
      @cover(moment)
    }
  }

  if @ongoing_since is some(since) and since <= start { return none }
  passed = @ended.partition_point(lapse => lapse.end <= start)
  if @ended.get(passed) is some(lapse) and lapse.has(start) { lapse.end } else { start }
}
