// Nothing is converted, so all the amounts in the input have to be in one currency.
import unicode
import ./events { BadInput, Place }

data CurrencyRow { currency: Text, place: Place }

// Remembers the first row that named a currency.
pub type OneCurrency { first: CurrencyRow? = none }

pub fn OneCurrency.new() -> OneCurrency { OneCurrency {} }

pub fn OneCurrency.check(edit self, currency: Str, place: Place) {
  // Whatever is let through names no currency or the first one, which never changes.
  claim if succeeds and not currency.is_empty() {
    @first is some(kept) and unicode.name_key(kept.currency) == unicode.name_key(currency)
  }

  claim if old @first is not none { @first == old @first }

  if currency.is_empty() { return }
  first = @first else {
    @first = CurrencyRow { currency, place }
    return
  }

  if unicode.name_key(currency) != unicode.name_key(first.currency) {
    other = "the one in {first.currency} at {first.place}"
    fail BadInput { place, problem: "this row is in {currency}, and can't be added to {other}" }
  }
}
