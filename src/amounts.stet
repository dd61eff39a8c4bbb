// How an amount of money is read and written, such as `1,250.00`.
import decimal
import ./mistakes { Mistake }

// Reads an amount, in cents.
pub fn read_amount(amount: Str, line: Int) -> Int {
  if not is_amount(amount) {
    fail Mistake {
      line,
      message: "expected an amount such as 1250 or 1,250.00, but found \"{amount}\"",
    }
  }

  decimal.read(amount.replace(",", ""), 2) else fail Mistake {
    line,
    message: "{amount} is too large: amounts go up to {money(Int.max_value())}",
  }
}

// Commas have to separate thousands, so that 12,50 or 0,125 is refused and isn't misread.
fn is_amount(text: Str) -> Bool {
  (whole, fraction) = text.trim_prefix("-").cut('.')
  if fraction is some(cents) and not (is_digits(cents) and cents.size <= 2) { return false }

  digits = whole.replace(",", "")
  is_digits(digits) and (whole == digits or (whole == digits.with_commas() and whole[0] != '0'))
}

fn is_digits(text: Str) -> Bool {
  not text.is_empty() and text.bytes.all(byte => byte.is_digit())
}

// Writes cents as an amount, in a form that `read_amount` accepts.
pub fn money(cents: i128) -> Text { decimal.text(cents, 2).with_commas() }
