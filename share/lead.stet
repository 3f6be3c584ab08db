// What a tipster writes, and what the seeker replies. A form shows the message after each `where`.
import ./money { Usd }

pub type TipText = Text
  where not it.is_blank() and it.char_count() <= 1_000, "Write a tip of up to 1,000 characters."

pub type Shop = Text where it.char_count() <= 80, "Keep the shop's name to 80 characters."
pub type Price = Usd where it >= 0, "A price can't be below zero."
pub type Link = Text where is_web_address(it), "Enter a whole web address, beginning with https://."

// A vague lead has just its text.
pub data Lead { text: TipText, shop: Shop = "", price: Price? = none, link: Link? = none }

pub type Note = Text where it.char_count() <= 300, "Keep it to 300 characters."

pub table Verdict | label: Str {
  warm            | "Getting warm"
  unsure          | "Not sure yet"
  dead_end        | "Dead end"
}

pub data Reply { verdict: Verdict = :warm, note: Note = "" }

pub fn is_web_address(text: Str) -> Bool {
  lower = text.trim().lower_ascii()
  is_web = lower.starts_with("https://") or lower.starts_with("http://")
  is_web and text.size <= 2_000 and safe_href(text) is not none
}

expect is_web_address("https://example.com/shades?color=green")
expect not is_web_address(each("javascript:alert(1)", "/account", "example.com", "https://"))
