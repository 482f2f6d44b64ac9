// Looks for a repeated id, on every core.
import parallel
import ./ids { Id, Ids }
import ./indications { Indications }

const bins = 16
const ids_per_job = 8192

type Binned = [List<u64>; bins]

inline fn mixed(hash: u64, word: u64) -> u64 {
  (a, b) = (hash ^ word, u64(0x9e37_79b9_7f4a_7c15))
  a.mul_high(b) ^ (a *% b)
}

// It's never 0, which marks an empty slot.
inline fn hash_of(id: Id, all: Ids) -> u64 {
  var hash: u64 = 0x243f_6a88_85a3_08d3
  all.each_word(id, word => { hash = mixed(hash, word) })
  hash | (1 << 63)
}

inline fn binned(count: Size, all: Ids, id_at: fn(Size) -> Id) -> Binned {
  var found: Binned = [[]; bins]
  for edit bin in found { bin.reserve_exact(count / bins + count / 64) }
  for at in 0..count {
    hash = hash_of(id_at(at), all)
    found[Int(hash % bins)].push(hash)
  }

  found
}

fn may_repeat_in(bin: Size, parts: [Binned]) -> Bool {
  count = parts.sum(part => part[bin].size)
  mask = (1 << (2 * count).bit_width()) - 1
  var slots = List<u64>.filled(mask + 1, 0)

  // Ids that were made to collide would take far more steps than this.
  var steps_left = 16 * count
  for part in parts {
    for hash in part[bin] {
      var at = Int(hash >> 4) & mask
      while slots[at] != 0 {
        if slots[at] == hash or steps_left == 0 { return true }
        (at, steps_left) = ((at + 1) & mask, steps_left - 1)
      }

      slots[at] = hash
    }
  }

  false
}

// It's true if an id is repeated. It goes by hashes, so very rarely it's true when none is.
pub fn may_repeat(all: Indications) -> Bool {
  var parts = parallel.map(
    all.measured.chunks(ids_per_job).list(),
    part => binned(part.size, all.ids, at => part[at].id),
  )
  parts.push(binned(all.unmeasured.size, all.ids, at => all.unmeasured[at].id))
  if all.measured.size <= ids_per_job {
    return List.filled_by(bins, bin => may_repeat_in(bin, parts)).has(true)
  }

  parallel.filled_by(bins, bin => may_repeat_in(bin, parts)).has(true)
}
