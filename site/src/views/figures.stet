// How the page writes its numbers.

// A length or an area that's counted in tenths, so that 83 is "8.3".
pub fn from_tenths(tenths: Int) -> Text { "{tenths / 10}.{tenths % 10}" }

pub fn clock_time(seconds: Int) -> Text { "{seconds / 60}:{(seconds % 60).zero_pad(2)}" }
