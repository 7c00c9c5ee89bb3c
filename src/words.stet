// Phrases that several screens share.
import ./places { Place }
import ./warden { Job }

pub fn capitalized(text: Str) -> Text { text.first_bytes(1).upper_ascii() + text[1..] }

pub fn barrier(place: Place) -> Str {
  if place.kind is :orchard { "fence" } else { "latch" }
}

pub table job_done(job: Job) -> Str {
  :latch => "Latched"
  :fence => "Fenced"
  :mend  => "Mended"
  :plant => "Planted berries at"
}

// Returns a bar `width` cells long. Any amount above 0 fills at least one of them.
pub fn bar(amount: Size, full: Size, width: Size) -> Text {
  require amount <= full and full > 0

  filled = (amount * width).ceil_div(full)
  "■".repeat(filled) + "·".repeat(width - filled)
}

expect capitalized("the inn") == "The inn"
expect bar(0, 100, 4) == "····" and bar(1, 100, 4) == "■···" and bar(100, 100, 4) == "■■■■"
