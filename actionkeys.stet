// Derives cache keys for build actions from their declared inputs only.

pub module

must only panic explicitly

part action
part proofs/normal_form
