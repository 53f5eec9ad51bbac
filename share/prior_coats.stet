// A panel may have up to this many coats when it's added.
pub const max_prior_coats = 60
