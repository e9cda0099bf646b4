// From the floats of geometry back to whole centimeters, or whole units of a picture.

// The caller chooses which way to round, as in `whole(length.ceil())`.
pub fn whole(rounded: F64) -> Int { rounded.to_int() else panic("a measurement isn't a number") }
