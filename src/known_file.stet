// A file that's only written through this module, so that proofs know what it holds.
import io

pub type KnownFile {
  file: io.File,
  pub readonly contents: ProofOnly<List<u8>>,
  pub readonly synced_size: ProofOnly<Int>,  // Its size when it was last made durable.
}

// Replaces the file, durably and all at once.
pub fn KnownFile.save(folder: io.Folder, name: Str, contents: [u8]) -> KnownFile {
  claim if succeeds {
    result.contents == contents
      and result.synced_size == contents.size
      and (any io.Folder.save(_, to, saved, _, durable) returned _ {
        to == name and saved == contents and durable
      })
      and any io.Folder.open_to_write(_, opened, _, _, _) returned _ { opened == name }
  }

  folder.save(name, contents)
  file = folder.open_to_write(name, create: false, durable: false)

  // Another file may have been given the name between those two calls.
  if file.read_exact(0, file.size()) != contents { fail file.error(:changed) }
  KnownFile { file, contents: proof_only(contents), synced_size: proof_only(contents.size) }
}

pub fn KnownFile.write_at(edit self, at: Size, part: [u8]) {
  proved require at <= @contents.size
  spec before = (old self).contents
  claim @synced_size == old @synced_size
  claim if succeeds {
    @contents == before[..at] + part + before[min(at + part.size, before.size)..]
      and any io.File.write_at(_, position, written) returned _ {
        position == at and written == part
      }
  }

  @file.write_at(at, part)
  @contents = proof_only(before[..at] + part + before[min(at + part.size, before.size)..])
}

pub fn KnownFile.sync(edit self) {
  // `contents` is a proof's list, which has no limit, but its size has to fit in `synced_size`.
  proved require @contents.size <= Size.largest()
  claim @contents == old @contents
  claim if succeeds { @synced_size == @contents.size and io.File.sync returned _ }

  @file.sync()
  @synced_size = proof_only(@contents.size)
}

pub fn KnownFile.stat(self) -> io.Stat { @file.stat() }

// What's really there, which isn't `contents` if another program has written to it.
pub fn KnownFile.read_exact(self, at: Size, size: Size) -> List<u8>? { @file.read_exact(at, size) }
