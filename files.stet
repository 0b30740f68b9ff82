// The package's only way to learn about files.

part of actionkeys

// A SHA-256 digest, which prints as hex.
pub data Digest { bytes: [u8; 32] }

pub fn Digest.of(contents: [u8]) -> Digest {
  claim result.bytes == sha256.sha256_of(contents)

  Digest { bytes: sha256.sha256(contents) }
}

pub Digest is Shown {
  fn text(self) -> Text { codec.hex(@bytes) }
}

// Gives the digest of a declared input. It can't list folders or return a file's contents, and a
// build tool that already knows its digests can answer without reading anything.
//
// The operation doesn't say `reads path`, since only a fully trusted package may call one that
// does. Nor is it `readonly`, which would stop a provider from remembering what it has hashed.
pub port Files {
  digest(path: Str) within forever -> found(Digest) | failed(system.FsError)
}

// Reads the files below one folder, a piece at a time, so their size doesn't matter. It refuses a
// path that's absolute or has "..", and a link that leads out of the folder.
pub type Workspace { root: grants.Readable }

pub fn Workspace.new(take root: grants.Readable) -> Workspace { Workspace { root } }

pub Workspace is Files {
  fn digest(self, path: Str) -> Files.digest uses files.read {
    // It makes one read, of the file that it's asked for, and has a digest only if that worked.
    claim never uses files except [grants.Readable.read_with]
    claim grants.Readable.read_with.calls.size == 1
    claim before grants.Readable.read_with(_, name, _) { name == path }
    claim (result is :found(_)) == (grants.Readable.read_with returned _)

    var hash = sha256.Sha256.new()
    @root.read_with(path, piece => hash.add(piece)) catch e { return :failed(e.reason) }
    :found(Digest { bytes: hash.digest() })
  }
}

// A declared input has no digest, so there's no key.
pub data UnreadableInput { path: Text, reason: system.FsError }

pub UnreadableInput is Shown {
  fn text(self) -> LogLine { "can't read the declared input {@path}: {@reason}" }
}

fn read_digest(path: Str) -> Digest {
  match Files.digest(path) {
    :found(digest) => digest
    :failed(reason) => fail UnreadableInput { path, reason }
    // std's own file calls report these three in the same way.
    :canceled => fail UnreadableInput { path, reason: :canceled }
    :timed_out => fail UnreadableInput { path, reason: :busy }
    :malformed => fail UnreadableInput { path, reason: :other }
  }
}
