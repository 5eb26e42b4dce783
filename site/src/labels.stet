// What's written on a picture of a print.

// Two pictures with the same `plate_number` and `injected` show the same water.
pub data Label { plate_number: Int, injected: Int, title: Text, is_finished: Bool }
