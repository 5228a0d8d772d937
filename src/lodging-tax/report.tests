import ../helpers/samples { day }

test status_text {
  :taxable                   => "taxable"
  :refundable(day(30))       => "refundable since 2027-01-30"
  :exempt                    => "exempt"
  :exempt_for_now            => "exempt for now, by agreement"
  :exempt_as_agreed(day(30)) => "exempt by agreement, confirmed on 2027-01-30"
  :taxable_again(day(11))    => "taxable again since 2027-01-11"
}
