// What a seeker writes on a poster. A form shows the message that follows each `where`.
import ./money { Reward }

pub type Title = Text
  where not it.is_blank() and it.char_count() <= 80, "Say what you want, in up to 80 characters."

pub type Description = Text
  where it.char_count() <= 2_000, "Keep the description to 2,000 characters."

pub type Area = Text where it.char_count() <= 80, "Keep the area to 80 characters."

pub table Category | label: Str {
  home             | "Home"
  parts            | "Parts and tools"
  books            | "Books and music"
  clothes          | "Clothes"
  toys             | "Toys and games"
  food             | "Food and drink"
  other            | "Something else"
}

pub data Details {
  title: Title,
  description: Description = "",
  category: Category = :other,
  area: Area = "",  // Where the seeker can go, or have it sent from.
  reward: Reward,
}
