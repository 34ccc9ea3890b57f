// Amounts of mixed material, such as paint, feed, soil or drinks, with exact arithmetic.

pub module
