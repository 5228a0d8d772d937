// A model of which nights go free, which only counts each holder's rooms. It works on whole
// bookings, and calls none of the library's rules.
import ../book { Book, Party }
import ../helpers/motels { Motel, Rule }
import ../helpers/samples { day }
import ../night_tax { NightTax }

fn rooms_held(book: Book, holder: Party, night: Int) -> Int {
  book.bookings.count(booking => {
    is_theirs = match holder {
      :person(name) => booking.guest == name
      :company(_) => booking.paid_by == holder
    }

    is_theirs
      and booking.check_in <= day(night)
      and not (booking.check_out is some(out) and out <= day(night))
  })
}

// How many rooms the holder had on every one of these nights.
fn rooms_throughout(book: Book, holder: Party, first: Int, count: Int) -> Int {
  List.filled_by(count, offset => rooms_held(book, holder, first + offset)).min() else 0
}

// How many of the holder's rooms on this night the rule frees from tax, with no agreement.
fn free_rooms(book: Book, rule: Rule, holder: Party, night: Int) -> Int {
  if holder is :company(_) and not rule.companies { return 0 }
  if not rule.refunds {
    return rooms_throughout(book, holder, night - rule.threshold, rule.threshold + 1)
  }

  List
      .filled_by(
        rule.threshold,
        back => rooms_throughout(book, holder, night - back, rule.threshold),
      )
      .max()
    else 0
}

fn NightTax.holders(self) -> List<Party> {
  var holders = List<Party>()
  if @night.guest is some(name) { holders.push(:person(name)) }
  if @night.payer is :company(_) { holders.push(@night.payer) }
  holders
}

fn NightTax.number(self) -> Int { @night.date.day_number() - day(0).day_number() }

test "without agreements, the nights that go free are those of the model" (motel: Motel) {
  book = Book { ..motel.book(), agreements: [] }
  nights = motel.account(book).nights
  for taxed in nights {
    for holder in taxed.holders() {
      tonight =
        nights.filter(other => other.night.date == taxed.night.date and other.holders().has(holder))
      freed = tonight.filter(other => not other.status.is_taxed())
      allowed = free_rooms(book, motel.rule, holder, taxed.number())
      expect freed.size >= allowed

      // Any more than that were freed by their other holder.
      expect freed.count(
        other => other.holders().all(
          second => second == holder or free_rooms(book, motel.rule, second, taxed.number()) == 0
        )
      ) <= allowed
    }
  }
}

test "no night ends up tax-free unless a stay around it reached the threshold" (motel: Motel) {
  book = motel.book()
  for taxed in motel.account(book).nights.filter(it => not it.status.is_taxed()) {
    expect taxed.holders().any(
      holder => free_rooms(book, Rule { ..motel.rule, refunds: true }, holder, taxed.number()) > 0
    )
    expect motel.rule.refunds or taxed.status is not :refundable(_)
    expect motel.rule.agreements or taxed.status is not :exempt_as_agreed(_)
  }
}
