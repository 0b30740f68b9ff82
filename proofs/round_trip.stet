// Proofs that the encoding loses nothing.

part of actionkeys

pub proof fn decoding_undoes_encoding(description: Description) {
  claim Description.decode(description.encode()) == description
}

// A stale output needs two different descriptions with one encoding, or else a SHA-256 collision.
pub proof fn every_change_shows_in_the_encoding(a: Description, b: Description) {
  claim if a != b { a.encode() != b.encode() }

  decoding_undoes_encoding(a)
}
