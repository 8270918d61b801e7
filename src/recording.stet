// The recorded order book snapshots, reduced to what the features need, so that months of them fit
// in memory.
part proofs/recording

import ./folds { Period }
import ./lapses { Lapses }

// Prices are exact, so that a mid-price that hasn't moved never looks like a move. The upper limit
// is what leaves room to add a bid and an ask.
pub type NinePlaces = Decimal(9)
pub type Price = NinePlaces where 0 <= it <= 4_000_000_000

pub fn parse_price(text: Str) -> Price? { Price.of(try NinePlaces.read(text)) }

// The amounts that were bought and sold by whoever crossed the spread.
pub data Volumes { bought: F64 = 0.0, sold: F64 = 0.0 }
pub Volumes is vector

// The numbers of levels at which a snapshot keeps its imbalance.
pub const depths = [1, 3, 5, 10]

pub data Snapshot {
  time: Moment,
  bid: Price,
  ask: Price,
  imbalances: [F64; 4],  // one for each of `depths`
  volumes: Volumes,      // since the snapshot before
}

// Returns twice the mid-price in billionths, which is exact, and moves as the mid-price does.
pub fn Snapshot.doubled_mid(self) -> Int { @bid.units + @ask.units }

// A book has a mid-price unless it's crossed or one-sided. Only a snapshot that has one is kept.
fn Snapshot.has_mid(self) -> Bool { 0 < @bid <= @ask }

// Returns a number from -1, if there's only `selling`, to 1, if there's only `buying`.
pub fn imbalance(buying: F64, selling: F64) -> F64 {
  total = buying + selling
  if total == 0.0 { 0.0 } else { (buying - selling) / total }
}

// What a recording's files hold besides the best prices.
pub data Coverage { levels: Int, has_volumes: Bool }

pub spec fn is_in_order(snapshots: [Snapshot]) -> Bool {
  every later in 0..snapshots.size {
    every earlier in 0..later { snapshots[earlier].time <= snapshots[later].time }
  }
}

// The claims have their own test, so that a slip in `Snapshot.has_mid` can't change them too.
spec fn has_mid(book: Snapshot) -> Bool { book.bid > 0 and book.ask >= book.bid }

// Whether the last snapshot up to a moment, in microseconds, has no mid-price.
pub spec fn lacks_mid_at(added: [Snapshot], moment: Int) -> Bool {
  added.last_where(book => book.time.micros() <= moment) is some(last) and not has_mid(last)
}

// The volumes of the snapshots at the end of `added` that have no mid-price.
spec fn volumes_owed(added: [Snapshot]) -> Volumes {
  last = added.last() else return Volumes {}
  if has_mid(last) { Volumes {} } else { volumes_owed(added[..added.size - 1]) + last.volumes }
}

// The snapshots that have a mid-price, each with the volumes of those just before it that had none.
pub spec fn kept_from(added: [Snapshot]) -> [Snapshot] {
  last = added.last() else return []
  before = added[..added.size - 1]
  if not has_mid(last) { return kept_from(before) }
  kept_from(before) + [Snapshot { ..last, volumes: volumes_owed(before) + last.volumes }]
}

pub type Recording {
  pub readonly snapshots: List<Snapshot>,
  pub readonly coverage: Coverage,  // what every file has
  pub readonly left_out: Size,  // the number of snapshots that had no mid-price
  carried_volumes: Volumes,  // the volumes of those, since the last one that was kept
  latest: Moment?,  // the time of the last snapshot, even if it was left out
  lapses: Lapses,  // when the book had no mid-price
  symbol: Text,  // empty until a snapshot names one
  pub readonly added: ProofOnly<List<Snapshot>>,  // every snapshot, as it was given to `add`
  symbols: ProofOnly<List<Text>>,  // the symbol that was given with each of those
}
  claim is_in_order(@added) and is_in_order(@snapshots)
  claim identical(@snapshots, kept_from(@added))
  claim identical(@carried_volumes, volumes_owed(@added))
  claim @snapshots.size + @left_out == @added.size
  claim @latest == @added.last()?.time
  claim every kept in @snapshots { @latest is some(latest) and kept.time <= latest }
  claim every moment: Int { @lapses.cover(moment) == lacks_mid_at(@added, moment) }
  claim every time: Moment {
    if @lapses.change_after(time) { @latest is some(latest) and time < latest }
  }

  claim @symbols.size == @added.size and (@symbol == "" or @symbols.has(@symbol))

  // Snapshots that name different symbols are never in one recording.
  claim every named in @symbols { named == "" or named == @symbol }

pub type Misfit = other_symbol(found: Text, earlier: Text) | out_of_order

pub fn Recording.new() -> Recording {
  claim result.added.is_empty()

  Recording {
    snapshots: [],
    coverage: Coverage { levels: depths[depths.size - 1], has_volumes: true },
    left_out: 0,
    carried_volumes: Volumes {},
    latest: none,
    lapses: Lapses.new(),
    symbol: "",
    added: proof_only([]),
    symbols: proof_only([]),
  }
}

// Notes that some of the snapshots have only this much in them.
pub fn Recording.limit_to(edit self, coverage: Coverage) {
  claim identical(@added, old @added)

  // A level, or the volumes, are covered if they were before and are here too, and only then.
  claim every level: Int {
    (level <= @coverage.levels) == (level <= old @coverage.levels and level <= coverage.levels)
  }

  claim @coverage.has_volumes == (old @coverage.has_volumes and coverage.has_volumes)

  @coverage = Coverage {
    levels: min(@coverage.levels, coverage.levels),
    has_volumes: @coverage.has_volumes and coverage.has_volumes,
  }
}

// Returns why a snapshot with this time and symbol can't be the next, if it can't.
fn Recording.misfit(self, time: Moment, symbol: Str) -> Misfit? {
  // This comes first, since another instrument's file is likely to be out of order as well.
  if symbol != "" and @symbol != "" and symbol != @symbol { return :other_symbol(symbol, @symbol) }

  // A snapshot that's left out counts too, or its volumes could be carried back in time.
  if @latest is some(latest) and time < latest { :out_of_order } else { none }
}

// Returns the snapshot to keep, with the volumes that were carried to it. If it has no mid-price,
// returns none and carries its volumes on too.
fn keep_or_carry(snapshot: Snapshot, edit carried: Volumes) -> Snapshot? {
  carried += snapshot.volumes
  if not snapshot.has_mid() { return none }
  Snapshot { ..snapshot, volumes: replace(edit carried, Volumes {}) }
}

// `symbol` is empty if the snapshot names none.
pub fn Recording.add(edit self, snapshot: Snapshot, symbol: Str) {
  spec is_other = symbol != "" and any named in old @symbols { named != "" and named != symbol }
  spec is_early = any earlier in old @added { snapshot.time < earlier.time }
  claim if is_other {
    fails :other_symbol(_, _)
  } else if is_early {
    fails :out_of_order
  } else {
    succeeds and @symbols == old @symbols + [symbol]
  }

  claim if fails { identical(self, old self) } else { identical(@added, old @added + [snapshot]) }
  claim @coverage == old @coverage

  if @misfit(snapshot.time, symbol) is some(reason) { fail reason }

  @latest = snapshot.time
  if @symbol == "" { @symbol = symbol }
  @lapses.note(snapshot.time, snapshot.has_mid())
  match keep_or_carry(snapshot, edit @carried_volumes) {
    some(kept) => @snapshots.push(kept)
    none => @left_out += 1
  }

  @added = proof_only(@added + [snapshot])
  @symbols = proof_only(@symbols + [symbol])
}

// Returns the first moment from `start` on at which the book has a mid-price, if any.
pub fn Recording.first_moment_with_mid(self, start: Moment) -> Moment? {
  claim if result is some(found) { found >= start and not lacks_mid_at(@added, found.micros()) }
  claim every moment: Int {
    if moment >= start.micros() and not (result is some(found) and found.micros() <= moment) {
      lacks_mid_at(@added, moment)
    }
  }

  @lapses.first_moment_outside(start)
}

// Returns the time from the first snapshot to the last, or none if there are no snapshots.
pub fn Recording.period(self) -> Period? {
  claim (result is none) == @snapshots.is_empty()
  claim if result is some(period) {
    period.start == @snapshots[0].time and period.end == @snapshots[@snapshots.size - 1].time
  }

  Period { start: (try @snapshots.first()).time, end: (try @snapshots.last()).time }
}

pub fn Recording.span(self) -> Duration { @period()?.length() else 0s }
