// Derives cache keys for build actions from their declared inputs only.

pub module

must only panic explicitly

import codec
import cursor { Cursor }

import grants
import sha256
import system

part action, changes, decoding, description, encoding, files, key
part proofs/normal_form, proofs/round_trip
