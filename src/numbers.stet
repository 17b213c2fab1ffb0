// How the report and the maps write numbers.

// Like to_fixed, but it never gives "-0.00".
pub fn fixed_point(number: F64, places: Int) -> Text {
  require 0 <= places <= 100
  claim result == number.to_fixed(places)
    or ("-" + result == number.to_fixed(places)
      and every byte in result.bytes { byte is not '1'..='9' })

  text = number.to_fixed(places)
  if text.trim_chars(zero_characters).is_empty() { text.trim_prefix("-") } else { text }
}

const zero_characters = ascii_set("-0.")

// The hunt gives readings in full, since each is either from the notes or already rounded as it
// would be written. Adding 0 turns -0 into 0.
pub fn exact_reading(reading: F64) -> Text { "{reading + 0.0}" }

// A suspect's readings are given to at most six places, since reversing a bearing spoils its last
// bits. In full, 270.1 would become 90.10000000000002.
pub fn rounded_reading(reading: F64) -> Text { "{reading.round_to(6)}" }
