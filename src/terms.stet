// The terms on which forecasts are paper-traded, and how they're written.

pub type TwoPlaces = Decimal(2)

// The least forecast that's traded, in percent.
pub type Threshold = TwoPlaces where 50 <= it <= 99

// What each fill is charged, in basis points of its price.
pub type Fee = TwoPlaces where 0 <= it <= 1000

// The time from a snapshot to the opening of the trade that it begins.
pub type Delay = Duration where it >= 0s

pub data Terms { threshold: Threshold, fee: Fee, delay: Delay }

pub fn format_threshold(threshold: Threshold) -> Text {
  "{threshold.text().without_trailing_zeros()}%"
}

pub fn format_fee(fee: Fee) -> Text { "{fee.text().without_trailing_zeros()}bp" }
