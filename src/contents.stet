// Fingerprints and compares files a piece at a time, since a tool may be hundreds of megabytes.
import codec
import file_details
import io
import sha256
import system { FileTime }
import unix { Metadata }

// A file's SHA-256, in hex.
pub type Digest = Text

// One state of a file. `changed` is its ctime, which can't be set back as its mtime can.
pub data Version { device: Int, inode: Int, size: Int, mode: Int, changed: FileTime }

// Returns none if there's no file.
pub fn version(path: Path) -> Version? {
  details = try file_details.metadata(path, follow: true)
  Metadata { device, inode, size, mode, changed, .. } = details
  Version { device, inode, size, mode, changed }
}

const piece_bytes = 1 << 16

pub fn digest(file: io.File) -> Digest {
  var hash = sha256.Sha256.new()
  file.read_with(piece => hash.add(piece))
  codec.hex(hash.digest())
}

pub fn are_equal(first: io.File, second: io.File) -> Bool {
  // The answer is right, as long as neither file changes while they're compared.
  claim never uses files except [files.read]
  claim every one: List<u8> {
    every other: List<u8> {
      if succeeds and io.holds(first.name, one) and io.holds(second.name, other) {
        result == (one == other)
      }
    }
  }

  size = first.size()
  if second.size() != size { return false }
  for at in 0..size by piece_bytes {
    invariant every one: List<u8> {
      every other: List<u8> {
        if io.holds(first.name, one) and io.holds(second.name, other) { one[..at] == other[..at] }
      }
    }

    count = min(piece_bytes, size - at)
    piece = first.read_exact(at, count) else return false
    if second.read_exact(at, count) != piece { return false }
  }

  true
}
