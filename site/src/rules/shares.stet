// Shares a reading of several days among them, for totals. The shares are only estimates.
import ./amount { Amount, Depth }
import ./day { hooks_on }
import ./garden { DatedReading, Garden }
import ./period { Period }
import ./spot { Spot }
import ./tarp { sag_at }

// A share for each day of a reading that was taken at this spot, in order.
pub fn shares_of(gardens: [Garden], spot: Spot, reading: DatedReading) -> List<Amount> {
  // The catch counts exactly once.
  claim result.size == reading.period.days and result.sum() == reading.amount
  claim is_in_proportion(result, reading.amount, weights_of(gardens, spot, reading.period))

  share_out(reading.amount, weights_of(gardens, spot, reading.period))
}

// What each day's tarp shows at the spot. If any has no tarp, or all show 0, the days count alike.
fn weights_of(gardens: [Garden], spot: Spot, period: Period) -> List<Depth> {
  spec shown = period.dates().map(date => sag_at(hooks_on(gardens, date), spot))
  spec are_alike = shown.any(sag => sag is none) or shown.all(sag => sag == 0)
  claim result.size == period.days and result.sum() > 0
  claim every i, weight in result {
    if are_alike { weight == 1 } else { shown[i] == weight }
  }

  sags = period.dates().map(date => sag_at(hooks_on(gardens, date), spot))
  is_telling = sags.all(sag => sag is not none) and sags.any(sag => sag != 0)
  sags.map(sag => if is_telling and sag is some(depth) { depth } else { 1 })
}

// What one share loses in rounding is carried on to the next, so that nothing is lost in all.
fn share_out(amount: Amount, weights: [Depth]) -> List<Amount> {
  require weights.sum() > 0
  claim result.sum() == amount and is_in_proportion(result, amount, weights)

  whole = weights.sum(weight => Int(weight))
  var shares = List<Amount>(), carry = 0
  for at, weight in weights {
    invariant 0 <= carry < whole and shares.sum() * whole + carry == amount * weights[..at].sum()

    due = amount * weight + carry
    shares.push(due / whole)
    carry = due % whole
  }

  shares
}

// Each share is off its exact part by less than a thousandth of a millimeter.
spec fn is_in_proportion(shares: [Amount], amount: Amount, weights: [Depth]) -> Bool {
  shares.size == weights.size and every i, share in shares {
    (share * weights.sum() - amount * weights[i]).abs() < weights.sum()
  }
}
