// How values are put into words.
import locale
import ../../share/money { Usd }

pub fn dollars(amount: Usd) -> Text { locale.money(amount, "USD") }

// For a headline, where $20 reads better than $20.00.
pub fn short_dollars(amount: Usd) -> Text {
  if amount.units % 100 == 0 { locale.money(amount, "USD", decimals: 0) } else { dollars(amount) }
}

// The start of a text that may be long.
pub fn excerpt(text: Str) -> Text {
  start = text.first_bytes(140)
  if start.size < text.size { "{start}…" } else { text }
}
