// The package's only way to learn about files.

part of actionkeys

// One name in a folder. A link counts as what it leads to, and all but a folder counts as a file.
pub data Entry { name: Text, is_folder: Bool }

// Gives the digest of an input, and the entries of a folder in any order. It can't return a file's
// contents, and a build tool that already knows its files can answer without reading anything.
//
// The operations don't say `reads path`, since only a fully trusted package may call one that
// does. Nor are they `readonly`, which would stop a provider from remembering what it has hashed.
pub port Files {
  digest(path: Str) within forever -> found(Digest) | failed(system.FsError)
  list(path: Str) within forever -> found(List<Entry>) | failed(system.FsError)
}
