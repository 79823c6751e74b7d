// What's written on a laptop's sticker.
pub fn laptop(number: Int) -> Text { "L-{number.zero_pad(3)}" }
