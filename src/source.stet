// An open file that remembers, for proofs, what has been read from it. `io.holds` does that for
// most programs, but a proof doesn't follow reads that are made beside a parallel loop.
import io

pub spec data Fetch { at: Int, bytes: List<u8> }

pub type Source {
  file: read io.File,
  pub readonly size: Size,
  pub readonly fetches: ProofOnly<List<Fetch>> = proof_only([]),
}

pub fn Source.new(file: io.File) -> Source {
  claim if succeeds {
    io.File.size returned result.size and result.fetches.is_empty()
  }

  Source { file, size: file.size() }
}

// Says whether the file's size, and all that has been read from it, agree with `contents`.
pub spec fn Source.holds(self, contents: [u8]) -> Bool {
  @size == contents.size and every fetch in @fetches { appears_at(contents, fetch.bytes, fetch.at) }
}

// Returns `size` bytes from an offset, or none if the file has become shorter.
pub fn Source.fetch(edit self, at: Size, size: Size) -> List<u8>? {
  claim @size == old @size
  claim if succeeds and result is some(bytes) {
    bytes.size == size and @fetches == old @fetches + [Fetch { at, bytes }]
  }

  claim if succeeds {
    any io.File.read_exact(_, from, _) returned got { from == at and got == result }
  }

  bytes = try @file.read_exact(at, size)
  @fetches = proof_only(@fetches + [Fetch { at, bytes }])
  bytes
}
