// What the readers of the staff's three files have in common.

// Something that the staff have to correct in a file.
pub data Mistake { message: Text }

// These types describe the Earth. A range here or in a reader also keeps out NaN and infinity.
pub type Latitude = F64 where -90.0 <= it <= 90.0, "must be -90 to 90"
pub type Longitude = F64 where -180.0 <= it <= 180.0, "must be -180 to 180"
