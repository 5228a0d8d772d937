// Works out each night's full tax, so that a bill's tax is rounded once, as the desk rounds it.
import ./authority { Authority }
import ./book { Rent }
import ./money { Unrounded, Usd }
import ./nights { Night }

// Returns what the tax on each of one booking's nights would be with no exemption. A night takes
// what it adds to its bill so far, so no later night can change it.
pub fn full_taxes(authority: Authority, rent: Rent, nights: [Night]) -> List<Usd> {
  claim are_full_taxes(result, authority, rent, nights)
  claim every tax in result { tax >= 0 }

  var taxes = List<Usd>(), bill_so_far: Unrounded = 0
  for offset, night in nights {
    invariant are_full_taxes(taxes, authority, rent, nights[..offset])

    // The open bill's taxes are its exact percentages, rounded once, and its flat taxes.
    invariant bill_so_far >= 0
      and if offset > 0 {
        first = bill_start(rent, offset - 1)
        bill_so_far.units == millionths(authority, nights[first..offset])
          and taxes[first..].sum().units
            == money.to_cents(bill_so_far).units + flat_cents(authority, nights[first..offset])
      }

    if offset == bill_start(rent, offset) { bill_so_far = 0 }

    rate = authority.rate_on(night.date)
    before = money.to_cents(bill_so_far)
    bill_so_far += money.percent_of(night.rent, rate.percent)
    taxes.push(money.to_cents(bill_so_far) - before + rate.per_night)
  }

  taxes
}

// Returns the first night of a night's bill. Both are counted from the booking's check-in.
fn bill_start(rent: Rent, offset: Size) -> Size {
  match rent {
    :nightly(_) => offset
    :weekly(_) => offset - offset % 7
    :total(_) => 0
  }
}

// Whether the taxes of each bill's first nights, however many, add up to their tax rounded once.
pub spec fn are_full_taxes(
  taxes: [Usd],
  authority: Authority,
  rent: Rent,
  nights: [Night],
) -> Bool {
  taxes.size == nights.size and every last in 0..nights.size {
    first = match rent {
      :nightly(_) => last
      :weekly(_) => last / 7 * 7
      :total(_) => 0
    }

    is_tax_on(taxes[first..last + 1].sum(), authority, nights[first..last + 1])
  }
}

// Whether it's the nights' flat taxes, plus their percentages to the nearest cent, half a cent up.
spec fn is_tax_on(tax: Usd, authority: Authority, nights: [Night]) -> Bool {
  rounded = tax.units - flat_cents(authority, nights)
  -500_000 < rounded * 1_000_000 - millionths(authority, nights) <= 500_000
}

spec fn flat_cents(authority: Authority, nights: [Night]) -> Int {
  nights.sum(night => authority.rate_on(night.date).per_night.units)
}

// The exact percentage tax, in millionths of a cent.
spec fn millionths(authority: Authority, nights: [Night]) -> Int {
  nights.sum(night => night.rent.units * authority.rate_on(night.date).percent.units)
}
