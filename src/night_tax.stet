// The money that one authority's tax on one night involves.
import json { Json }
import time { Date }
import ./exemption { Status }
import ./money { Usd }
import ./nights { Night }

pub type NightTax {
  pub readonly night: Night,
  pub readonly status: Status,
  pub readonly full_tax: Usd,  // what it would be with no exemption
  pub readonly tax: Usd,       // what it is, as things stand
  pub readonly collected: Usd,
  pub readonly refund: Usd,
}
  claim 0 <= @refund <= @collected
  claim if @status is :taxable | :taxable_again(_) | :exempt_for_now { @refund == 0 }
  claim @refund == if @status.is_exempt_for_good() { @collected } else { 0 }
  claim @tax == if @status.is_taxed() { @full_tax } else { 0 }

pub NightTax is Json

internal fn NightTax.new(
  take night: Night,
  status: Status,
  full_tax: Usd,
  collected: Usd,
) -> NightTax {
  require collected >= 0

  claim result.night == old night
  claim result.status == status and result.full_tax == full_tax and result.collected == collected

  tax: Usd = if status.is_taxed() { full_tax } else { 0 }
  refund: Usd = if status.is_exempt_for_good() { collected } else { 0 }
  NightTax { night, status, full_tax, tax, collected, refund }
}

// Returns the date of the night's last change of status, or else its own date.
pub fn NightTax.settled_on(self) -> Date {
  claim if @status is :refundable(since) | :exempt_as_agreed(since) | :taxable_again(since) {
    result == since
  } else {
    result == @night.date
  }

  match @status {
    :refundable(since) | :exempt_as_agreed(since) | :taxable_again(since) => since
    :taxable | :exempt | :exempt_for_now => @night.date
  }
}

// Returns what the payer still owes because an agreement was broken.
pub fn NightTax.back_tax(self) -> Usd {
  if @status is :taxable_again(_) and @collected < @full_tax { @full_tax - @collected } else { 0 }
}

// Shares what the desk took for one booking among its nights so far. Each night in turn gets up to
// its full tax, and once the booking `is_over`, its last night gets any excess. An even spread
// would be wrong for a week that crosses a threshold, where the desk rightly taxed only the first
// nights.
pub fn spread(collected: Usd, full_taxes: [Usd], is_over: Bool) -> List<Usd> {
  require collected >= 0, full_taxes.all(tax => tax >= 0)

  claim result.size == full_taxes.size and result.all(share => share >= 0)
  claim result.sum() <= collected
  claim if is_over and not full_taxes.is_empty() { result.sum() == collected }
  claim every index, share in result { share == share_of(collected, full_taxes, is_over, index) }

  // Tax that an early night needs never lands on a later one, where it might be refunded.
  claim every index, share in result {
    if share > 0 {
      every earlier in 0..index { result[earlier] == full_taxes[earlier] }
    }
  }

  var shares = List<Usd>(), left = collected
  for index, full_tax in full_taxes {
    invariant shares.size == index and left == collected - shares.sum()

    invariant if is_over and index > 0 and index == full_taxes.size {
      left == 0
    } else {
      left == max(collected - full_taxes[..index].sum(), 0)
    }

    share = if is_over and index == full_taxes.size - 1 { left } else { min(left, full_tax) }
    shares.push(share)
    left -= share
  }

  shares
}

// A night gets what the earlier nights' full taxes leave, up to its own unless it's the very last.
pub spec fn share_of(collected: Usd, full_taxes: [Usd], is_over: Bool, index: Int) -> Usd {
  full_tax = full_taxes.get(index) else return 0
  rest = max(collected - full_taxes[..index].sum(), 0)
  if is_over and index == full_taxes.size - 1 { rest } else { min(rest, full_tax) }
}

expect spread(9.38, [3.13, 3.13, 3.13], is_over: true) == [3.13, 3.13, 3.12]
expect spread(3.13, [3.13, 3.13, 3.13], is_over: true) == [3.13, 0, 0]
expect spread(9.40, [3.13, 3.13, 3.13], is_over: true) == [3.13, 3.13, 3.14]
expect spread(9.40, [3.13, 3.13], is_over: false) == [3.13, 3.13]
