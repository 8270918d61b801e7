# Reviews

## 2027-01-07, second review, of 20c1a31

One bug, which only garbles the screen, and no figure that breaks a rule. The questions for the owner
matter more: in two of them, the report says "The trades made money" of trades that nobody could make.

### What I tried
I looked where the review below didn't.
- 1,000 random recordings against a version of my own, for what that review didn't compare: `auto`
  windows, the periods, calibration, baselines, `all`, every column of the trades, the waits and both
  verdicts. They had shuffled columns, mixed time zones, times before 1970 and prices with exponents.
  All agreed, and each line gave the same report after other lines as it did alone.
- 600 recordings that are hard to train on, with heavy tails, nearly equal features, rare classes and
  wild quotes. The weights agreed with a separate solver. So did the log loss, but for two that were
  already above 1.7, and differed by about 0.01%.
- About 90 spellings of lengths, settings, times and numbers.
- A file that's replaced, emptied or added to while it's read. 8,640 files at once, 100,000 columns,
  UTF-16, gzip, CR endings, a tail of zero bytes, and a full disk for the output.
- The prompt with its output redirected or piped, and with Ctrl-Z, a resize and a hang-up.
- 30 days at ten snapshots a second (26 million): 16 seconds and 3.7 GB, with or without `auto`. Also
  259,200 folds, a lookback of 20 days, and 300 runs in one session, whose memory didn't grow.

### Bugs
1. **With `| tee`, the report is often garbled on the screen.** On a terminal, run
   `tmp/predict tmp/sample.csv | tee log` with README.md's three-day sample, accept the features, and
   press Enter for each run. The screen should show the report as `log` has it, since that's the usual
   way to keep a session's results. In 13 of 40 runs (tmux, 120 by 70), each line began where the one
   before ended, so the tables wrapped and couldn't be read. It hit the weights and scores, or nearly
   the whole report. `log` was right every time, and without `tee` none of 20 runs was garbled.

The bug with `delay=+0`, below, is still there.

### For the owner to decide
These follow README.md and NOTES.md, so I don't count them as bugs.

1. **Should a fill get a price that the recording shows was gone?** A one-sided snapshot is left out,
   so a fill takes the book before it, for up to `max_age`. Every 10 s, record a book with sizes 9 and
   1, leaning either way at random. Empty its thin side 100 ms later, and at 2 s record the book five
   ticks further that way. Repeat that 2,000 times, and run
   `features=imb1 horizon=5s trade=60% delay=1s`. Every trade opens on a side that has been empty for
   900 ms. All 1,225 win, none waits, and "The trades made money" (+4.11 bp). If the line at 100 ms has
   the new prices instead, all of them lose (-1.03 bp). The only hint is the count left out at loading.
2. **Should a file that mixes two instruments be refused, or warned of?** A `symbol` column is ignored
   like any other, so the jumps from one to the other count as moves. Record 20,000 lines at 1 s steps,
   each from one of two independent random walks that start at 100 and 101, and run `trade=55%`. There's
   nothing to predict, but it hits 64.1%, beats the baseline in 5 of 5 folds, and "The trades made
   money" (+104 bp, margin 6). The first instrument alone hits 49.0%. README.md never says that a
   recording has to be of one instrument.
3. **Should one wild quote be able to undo a run, with no warning?** In the three-day sample, lower the
   bid on line 100,001 from 10000.3 to 9950.30, as a thin book might for a second. Run `features=spread`.
   That one line in 259,200 takes the model from beating the baseline in 5 of 5 folds to 1 of 5. The
   fold that tests on it goes from a log loss of 0.6881 to 0.7743. In the three that train on it, the
   weight goes from -0.20 to +0.002, so a real signal looks like none.
4. **Should the report say when `delay` is too short for the recording to show?** On the sample, which
   has a snapshot a second, `features=imb10,flow folds=2 trade=50% delay=999ms` gives exactly the
   figures of `delay=0s`, and `delay=1s` gives worse ones. So someone who tries the help's `250ms`
   would conclude that their delay costs nothing.

## 2027-01-07, of 4c651eb

One harmless bug, and no wrong score or trade. What matters more is the first question for the owner.

### What I tried
- 1,500 random recordings and settings against a separate version that I wrote: row counts, skipping,
  weights, hit rate, log loss, buys, sells, wins and net. All agreed. So did each recording when it was
  split into two files, and all 605 runs with `max_age=auto` when they were given the printed length.
- Odd files: a byte order mark, CRLF, stray CRs and quotes, blank and cut lines, the same file twice,
  two files joined, a link, a pipe, and the smallest and largest prices, sizes and times.
- About 50 odd or extreme lines of settings, features that separate the classes perfectly, and the
  tool piped into itself.
- The menu and the prompt on a terminal: typing ahead, pasting, Ctrl-C, and tiny and dumb terminals.
- 90 days of snapshots. The times and memory are about what README.md says, and `auto` adds 0.5 to
  2.3 seconds.

### Bugs
1. **A signed zero gets past the rule that `delay` needs a unit.** The line `delay=+0 trade=50%`, or
   the same with `-0`, should be refused as `delay=0` is, since NOTES.md says "`delay` needs a unit
   too, even for 0". The program runs it as `delay=0s`. No figure is wrong.

### For the owner to decide
These follow README.md and NOTES.md, so I don't count them as bugs. In each recording below, the price
goes up or down a tick at every snapshot.

1. **Should `max_age=auto` fall back on the opening's median, and without saying so?** The ticket asks
   for the whole recording's. The fallback keeps the future out of the models, but it can bring back
   both of the ticket's complaints. The report still calls the step "the usual", with no warning.
   - *Every fold is skipped.* Record 15 minutes at 100 ms steps, and then 30 days at 2 m. Run
     `horizon=5m lookback=10m train=7d test=1d folds=2 max_age=auto`. The ticket's length is 20m, with
     which both folds train. The program says "max_age=auto is 1s, ten times the usual 100ms", leaves
     out 24,565 rows and skips both folds. Those 15 minutes are three weeks before either fold, and the
     median of all that comes before the first test period is 2m too. With `train=14d`, it picks 20m.
   - *An outage passes for a live book.* Record 2 hours at 2 m steps, and then 3 hours at 100 ms, with
     a 50 s outage every 10 minutes. Run `trade=50% max_age=auto`. The ticket's length is 1s, which
     leaves out 7,380 rows and has 15 trades wait. The program says "20m, ten times the usual 2m",
     though 99.9% of the steps are 100 ms. It leaves out no row, and no trade waits.
   - *The line is refused.* Record one snapshot, and 2 hours later 7,000 more at 1 s steps, with one
     30 s outage after the first 5,000. Run `train=1h test=20m folds=2 max_age=auto`. The ticket's
     length is 10s, with which both folds train. The program refuses the line, and asks for a length.
   - It also happens with no change of pace. With 100,000 random (exponential) steps whose median is
     690 ms, it printed 694ms, 672ms or 666ms, depending on `train`. That does little harm.
2. **May `auto` let later snapshots change what an earlier trade made?** They can't change whether it
   begins, but they can change whether its fill waits, and which test rows are scored. Record 2 s steps
   up to 1,194 s, and from 1,500 s to 1,560 s at a price that's 0.5% higher. Go on to 3,000 s, at 2 s
   steps in one file and 1 s in another. Run
   `features=spread horizon=16s train=984s test=2000s folds=1 max_age=auto trade=50%`. The lengths are
   20s and 10s, so the trade at 1,192 s closes before the outage in one, and waits it out in the other.
   The mean nets are -0.12 and -0.62. This is what the ticket's median gives.

I also tried the other gaps that README.md names, which you've already accepted: a recorder that writes
in bursts, a falling test period that's missing from `all`, and a last cell that was cut. Each is as
described.
