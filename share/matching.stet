// The server marks possible duplicates by this limit, and a deal's screen quotes it. Two deals with
// the same name match if they ended no further apart.
pub const max_days_apart = 30
