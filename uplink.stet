// A queue for a home gateway's uplink, which keeps games prompt while others fill the line.

pub module
