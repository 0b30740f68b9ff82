# actionkeys

A Stet package that derives cache keys for build actions from their declared inputs only.
