// The recordings for the tests of paper trading.

// The start that most of them share. A fold that trains on it follows the sign of imb1.
const first_14_seconds = """
  time_ms,bid_price_1,ask_price_1,bid_size_1,ask_size_1
  0,100.00,100.01,3,1
  1000,100.00,100.01,3,1
  2000,100.02,100.03,3,1
  3000,100.03,100.04,1,3
  4000,100.04,100.05,1,3
  5000,100.01,100.02,1,3
  6000,100.00,100.01,2,2
  7000,100.00,100.01,3,1
  8000,100.01,100.02,3,1
  9000,100.02,100.03,3,1
  10000,100.04,100.05,2,2
  11000,100.03,100.04,1,3
  12000,100.02,100.03,1,3
  13000,100.01,100.02,2,2
  """

// A snapshot each second, with a spread of one cent.
pub const steady = """
  {first_14_seconds}
  14000,100.00,100.01,3,1
  15000,100.01,100.02,1,3
  16000,100.03,100.04,2,2
  17000,100.03,100.04,1,3
  18000,100.04,100.05,3,1
  19000,100.03,100.04,1,3
  20000,100.02,100.03,3,1
  21000,100.02,100.03,2,2
  22000,100.03,100.04,3,1
  23000,100.01,100.02,3,1
  24000,100.00,100.01,3,1

  """

// One fold of `steady`, which trains on the shared start.
pub const steady_line = "features=imb1 horizon=2s lookback=1s train=12s test=10s folds=1"

// The price falls during a gap from 18 to 30 seconds.
pub const outage = """
  {first_14_seconds}
  14000,100.00,100.01,3,1
  15000,100.01,100.02,3,2
  16000,100.02,100.03,1,3
  17000,100.01,100.02,2,2
  18000,100.00,100.01,3,1
  30000,99.50,99.51,3,1
  31000,99.51,99.52,1,3
  32000,99.50,99.51,2,2
  33000,99.48,99.49,2,2
  34000,99.49,99.50,2,2

  """

// Two pairs of snapshots share a time, one book is crossed, and one has no spread.
pub const shared_times = """
  {first_14_seconds}
  14000,100.00,100.01,3,1
  14000,100.01,100.04,2,2
  15000,100.02,100.03,3,1
  16000,100.05,100.06,1,3
  16000,100.04,100.06,3,1
  17000,100.03,100.04,2,2
  18000,100.09,100.07,3,1
  19000,100.01,100.02,3,1
  20000,100.02,100.03,2,2
  21000,100.01,100.01,2,2
  22000,100.00,100.01,2,2
  23000,100.01,100.02,2,2
  24000,100.00,100.01,2,2

  """

// The price never falls in the last of four test periods.
pub const four_folds = """
  time_ms,bid_price_1,ask_price_1,bid_size_1,ask_size_1
  0,100.00,100.01,2,2
  1000,99.97,99.98,2,2
  2000,99.97,99.98,2,3
  3000,99.99,100.00,2,3
  4000,99.97,99.98,3,2
  5000,99.97,99.98,3,2
  6000,100.00,100.01,3,2
  7000,100.01,100.02,2,3
  8000,99.99,100.00,2,2
  9000,100.02,100.03,3,1
  10000,100.05,100.06,2,2
  11000,100.07,100.08,3,1
  12000,100.07,100.08,2,3
  13000,100.06,100.07,3,2
  14000,100.06,100.07,3,1
  15000,100.06,100.07,2,3
  16000,100.06,100.07,3,1
  17000,100.08,100.09,2,3
  18000,100.08,100.09,3,2
  19000,100.08,100.09,2,3
  20000,100.11,100.12,2,3
  21000,100.08,100.09,3,2
  22000,100.08,100.09,3,1
  23000,100.11,100.12,2,2
  24000,100.09,100.10,1,3
  25000,100.07,100.08,2,2
  26000,100.05,100.06,3,2
  27000,100.06,100.07,3,2
  28000,100.07,100.08,3,2
  29000,100.07,100.08,2,2
  30000,100.09,100.10,1,3
  31000,100.07,100.08,2,3
  32000,100.07,100.08,2,3
  33000,100.10,100.11,2,2
  34000,100.09,100.10,2,2
  35000,100.08,100.09,1,3
  36000,100.08,100.09,2,2
  37000,100.06,100.07,1,3
  38000,100.05,100.06,2,3
  39000,100.02,100.03,3,1
  40000,100.05,100.06,2,3
  41000,100.07,100.08,1,3
  42000,100.07,100.08,2,3
  43000,100.10,100.11,3,2
  44000,100.10,100.11,3,1
  45000,100.13,100.14,3,1

  """

// Long enough for exactly 30 trades.
pub const one_minute = """
  time_ms,bid_price_1,ask_price_1,bid_size_1,ask_size_1
  0,100.00,100.01,2,3
  1000,99.98,99.99,2,3
  2000,100.01,100.02,2,2
  3000,100.04,100.05,3,1
  4000,100.06,100.07,1,3
  5000,100.03,100.04,3,2
  6000,100.00,100.01,2,3
  7000,99.97,99.98,1,3
  8000,99.94,99.95,1,3
  9000,99.91,99.92,2,3
  10000,99.95,99.96,3,2
  11000,99.98,99.99,1,3
  12000,99.95,99.96,3,2
  13000,99.99,100.00,2,2
  14000,99.96,99.97,3,2
  15000,99.93,99.94,3,1
  16000,99.97,99.98,2,2
  17000,99.99,100.00,2,2
  18000,99.97,99.98,1,3
  19000,99.94,99.95,3,2
  20000,99.97,99.98,2,3
  21000,100.01,100.02,1,3
  22000,99.97,99.98,3,1
  23000,100.00,100.01,2,3
  24000,99.98,99.99,2,2
  25000,99.96,99.97,3,1
  26000,100.00,100.01,2,2
  27000,100.02,100.03,2,3
  28000,100.00,100.01,2,3
  29000,100.02,100.03,3,2
  30000,100.05,100.06,3,1
  31000,100.09,100.10,3,2
  32000,100.11,100.12,3,1
  33000,100.15,100.16,3,1
  34000,100.19,100.20,1,3
  35000,100.17,100.18,2,3
  36000,100.15,100.16,1,3
  37000,100.13,100.14,2,3
  38000,100.16,100.17,3,2
  39000,100.14,100.15,3,2
  40000,100.17,100.18,1,3
  41000,100.14,100.15,3,1
  42000,100.17,100.18,3,2
  43000,100.14,100.15,3,1
  44000,100.18,100.19,1,3
  45000,100.16,100.17,2,3
  46000,100.13,100.14,2,3
  47000,100.11,100.12,3,2
  48000,100.13,100.14,1,3
  49000,100.09,100.10,3,2
  50000,100.07,100.08,2,3
  51000,100.03,100.04,1,3
  52000,100.01,100.02,3,2
  53000,100.03,100.04,3,2
  54000,100.07,100.08,3,1
  55000,100.10,100.11,1,3
  56000,100.08,100.09,2,3
  57000,100.06,100.07,3,1
  58000,100.09,100.10,2,2
  59000,100.11,100.12,1,3
  60000,100.09,100.10,2,2
  61000,100.06,100.07,2,2

  """

// In the test period, the book is often crossed or one-sided between its kept snapshots.
pub const flickering = """
  {first_14_seconds}
  14000,100.00,100.01,3,1
  14100,100.00,,3,
  15000,100.05,100.06,2,2
  16000,100.05,100.06,1,3
  16100,100.08,100.06,2,2
  16400,100.04,100.05,2,2
  18000,100.02,100.03,2,2
  18000,,100.03,,2
  19000,99.98,99.99,3,1
  19500,100.01,99.99,2,2
  20000,100.02,100.03,2,2
  21000,0,100.04,0,2
  21000,100.03,100.04,2,2
  22000,100.03,100.04,1,3
  22501,,100.04,,3
  23000,100.00,100.01,2,2
  24000,99.99,100.00,3,1
  24200,99.99,,3,
  25000,100.02,0,3,0
  27000,100.06,100.09,2,2
  28000,100.07,100.08,2,2
  29000,100.05,100.06,2,2
  30000,100.04,100.05,2,2

  """

// A one-sided snapshot shares the time of the test period's first, and of the last that's kept.
pub const one_sided_ties = """
  {first_14_seconds}
  14000,100.00,100.01,3,1
  14000,100.00,,3,
  15000,100.03,100.04,2,2
  16000,100.04,100.05,2,2
  17000,100.02,100.03,2,2
  18000,100.01,100.02,2,2
  19000,100.02,100.03,2,2
  20000,100.03,100.04,2,2
  21000,100.04,100.05,2,2
  22000,100.03,100.04,1,3
  23000,100.02,100.03,2,2
  24000,100.00,100.01,2,2
  24000,,100.01,,2
  25000,100.02,100.01,2,2

  """

// After a one-sided book, and after a gap, the next kept snapshot shares its time with a bad line.
pub const tied_after_waits = """
  {first_14_seconds}
  14000,100.00,100.01,3,1
  14100,100.00,,3,
  15000,100.02,100.03,2,2
  15000,100.05,100.03,2,2
  15500,100.07,100.08,2,2
  16000,100.06,100.07,2,2
  17000,100.04,100.05,1,3
  21000,99.95,99.96,2,2
  21000,,99.96,,2
  22000,99.90,99.91,2,2
  23000,99.91,99.92,2,2
  24000,99.93,99.94,2,2

  """

// The book is 3 seconds old at 19 seconds, which is a lookback before the gap from 16 to 21 ends.
pub const short_outage = """
  {first_14_seconds}
  14000,100.00,100.01,2,2
  15000,100.01,100.02,2,2
  16000,100.03,100.04,2,2
  21000,100.02,100.03,3,1
  22000,100.04,100.05,1,3
  23000,100.05,100.06,2,2
  24000,100.01,100.02,1,3
  25000,100.00,100.01,2,2
  26000,100.02,100.03,2,2

  """
