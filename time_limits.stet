// The first and the last Moment. Stet counts 2^59 microseconds, or about 18,000 years, on each side
// of 1970, and stops arithmetic at those limits, but has no names for them.

const reach = 1us * (1 << 59)

pub const start_of_time = Moment.epoch() - reach
pub const end_of_time = Moment.epoch() + reach
