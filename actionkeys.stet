// Derives cache keys for build actions from their declared inputs only.

pub module

must only panic explicitly

import codec

import sha256
import system

part action, description, encoding, files, key
part proofs/normal_form
