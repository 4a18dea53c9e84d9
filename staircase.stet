// A staircase code: forward error correction for a continuous feed that can't be sent again.

pub module
