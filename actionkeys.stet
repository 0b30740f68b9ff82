// Derives cache keys for build actions from their declared inputs only.

pub module
