// Phrases that several screens share.
import ./lore
import ./places { Place }
import ./warden { Job }

pub fn capitalized(text: Str) -> Text { text.first_bytes(1).upper_ascii() + text[1..] }

pub fn barrier(place: Place) -> Str {
  if place.kind is :orchard { "fence" } else { "latch" }
}

pub table job_done(job: Job) -> Str {
  :latch => "Latched"
  :fence => "Fenced"
  :mend  => "Mended"
  :plant => "Planted berries at"
}

// Returns a bar `width` cells long. Any amount above 0 fills at least one of them.
pub fn bar(amount: Size, full: Size, width: Size) -> Text {
  require amount <= full and full > 0

  filled = (amount * width).ceil_div(full)
  "■".repeat(filled) + "·".repeat(width - filled)
}

pub fn reward_bar(reward: lore.Reward) -> Text { bar(reward, 2 * lore.max_meal, 10) }

// Returns a number aligned to the right of a column.
pub fn number(value: Int, width: Size) -> Text { "{value}".pad_start(width) }

expect capitalized("the inn") == "The inn"
expect bar(0, 100, 4) == "····" and bar(1, 100, 4) == "■···" and bar(100, 100, 4) == "■■■■"
