// Derives cache keys for build actions from their declared inputs only.
//
// A build tool declares an Action, and `derive` reads its inputs through the Files port. That gives
// a Description, and the key is the SHA-256 of that description's canonical encoding.

pub module

must only panic explicitly

import codec
import cursor { Cursor }

import grants
import sha256
import system

part action, asking, changes, decoding, description, digest, encoding, files, folders, key, paths
part workspace, workspace/climbing, workspace/entries, workspace/loops
part proofs/climbing
part proofs/environment
part proofs/listings
part proofs/normal_form
part proofs/paths
part proofs/round_trip
