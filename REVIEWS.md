# Reviews

## 2027-01-07, of 4c651eb

One harmless bug, and no wrong score or trade. What matters more is the first question for the owner.

### What I tried
- 1,500 random recordings and settings against a separate version that I wrote: row counts, skipping,
  weights, hit rate, log loss, buys, sells, wins and net. All agreed. So did each recording when it was
  split into two files, and all 605 runs with `max_age=auto` when they were given the printed length.
- Odd files: a byte order mark, CRLF, stray CRs and quotes, blank and cut lines, the same file twice,
  two files joined, a link, a pipe, and the smallest and largest prices, sizes and times.
- About 50 odd or extreme lines of settings, features that separate the classes perfectly, and the
  tool piped into itself.
- The menu and the prompt on a terminal: typing ahead, pasting, Ctrl-C, and tiny and dumb terminals.
- 90 days of snapshots. The times and memory are about what README.md says, and `auto` adds 0.5 to
  2.3 seconds.

### Bugs
1. **A signed zero gets past the rule that `delay` needs a unit.** The line `delay=+0 trade=50%`, or
   the same with `-0`, should be refused as `delay=0` is, since NOTES.md says "`delay` needs a unit
   too, even for 0". The program runs it as `delay=0s`. No figure is wrong.

### For the owner to decide
These follow README.md and NOTES.md, so I don't count them as bugs. In each recording below, the price
goes up or down a tick at every snapshot.

1. **Should `max_age=auto` fall back on the opening's median, and without saying so?** The ticket asks
   for the whole recording's. The fallback keeps the future out of the models, but it can bring back
   both of the ticket's complaints. The report still calls the step "the usual", with no warning.
   - *Every fold is skipped.* Record 15 minutes at 100 ms steps, and then 30 days at 2 m. Run
     `horizon=5m lookback=10m train=7d test=1d folds=2 max_age=auto`. The ticket's length is 20m, with
     which both folds train. The program says "max_age=auto is 1s, ten times the usual 100ms", leaves
     out 24,565 rows and skips both folds. Those 15 minutes are three weeks before either fold, and the
     median of all that comes before the first test period is 2m too. With `train=14d`, it picks 20m.
   - *An outage passes for a live book.* Record 2 hours at 2 m steps, and then 3 hours at 100 ms, with
     a 50 s outage every 10 minutes. Run `trade=50% max_age=auto`. The ticket's length is 1s, which
     leaves out 7,380 rows and has 15 trades wait. The program says "20m, ten times the usual 2m",
     though 99.9% of the steps are 100 ms. It leaves out no row, and no trade waits.
   - *The line is refused.* Record one snapshot, and 2 hours later 7,000 more at 1 s steps, with one
     30 s outage after the first 5,000. Run `train=1h test=20m folds=2 max_age=auto`. The ticket's
     length is 10s, with which both folds train. The program refuses the line, and asks for a length.
   - It also happens with no change of pace. With 100,000 random (exponential) steps whose median is
     690 ms, it printed 694ms, 672ms or 666ms, depending on `train`. That does little harm.
2. **May `auto` let later snapshots change what an earlier trade made?** They can't change whether it
   begins, but they can change whether its fill waits, and which test rows are scored. Record 2 s steps
   up to 1,194 s, and from 1,500 s to 1,560 s at a price that's 0.5% higher. Go on to 3,000 s, at 2 s
   steps in one file and 1 s in another. Run
   `features=spread horizon=16s train=984s test=2000s folds=1 max_age=auto trade=50%`. The lengths are
   20s and 10s, so the trade at 1,192 s closes before the outage in one, and waits it out in the other.
   The mean nets are -0.12 and -0.62. This is what the ticket's median gives.

I also tried the other gaps that README.md names, which you've already accepted: a recorder that writes
in bursts, a falling test period that's missing from `all`, and a last cell that was cut. Each is as
described.
