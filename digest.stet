// The digest of a file or of a description.

part of actionkeys

// A SHA-256 digest, which prints as hex.
pub data Digest { bytes: [u8; 32] }

pub fn Digest.of(contents: [u8]) -> Digest {
  claim result.bytes == sha256.sha256_of(contents)

  Digest { bytes: sha256.sha256(contents) }
}

pub Digest is Shown {
  fn text(self) -> Text { codec.hex(@bytes) }
}
