import system { FakeDisk }

with Fs, Disk, FileInfo, FileControl = FakeDisk.new()

test "the digest is the one that sha256sum prints" {
  io.save("a", "abc")
  expect digest(io.open("a")) == "ba7816bf8f01cfea414140de5dae2223b00361a396177a9cb410ff61f20015ad"
}

test "the digest covers every piece of a large file" {
  bytes = List.filled_by(each(0, piece_bytes, 40 * piece_bytes + 1), at => u8(at % 251))
  io.save("a", bytes)
  expect digest(io.open("a")) == codec.hex(sha256.sha256(bytes))
}

test "one different or extra byte is noticed in any piece" {
  var bytes = List.filled(2 * piece_bytes + 1, u8(7))
  io.save("a", bytes)
  io.save("same", bytes)
  io.save("longer", bytes + [7])
  bytes[each(0, piece_bytes - 1, piece_bytes, 2 * piece_bytes)] = 8
  io.save("edited", bytes)

  expect are_equal(io.open("a"), io.open("same"))
  expect not are_equal(io.open("a"), io.open("longer"))
  expect not are_equal(io.open("a"), io.open("edited"))
}
