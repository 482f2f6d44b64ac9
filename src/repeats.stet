// Looks for a repeated id, on every core.
import parallel
import ./ids { Id, Ids }
import ./indications { Indications }

const bins = 32
const ids_per_job = 4096

// Where each bin begins and ends among one job's hashes.
type Bounds = [u16; bins + 1]

inline fn mixed(hash: u64, word: u64) -> u64 {
  (a, b) = (hash ^ word, u64(0x9e37_79b9_7f4a_7c15))
  a.mul_high(b) ^ (a *% b)
}

inline fn hash_of(id: Id, all: Ids) -> u64 {
  var hash: u64 = 0x243f_6a88_85a3_08d3
  all.each_word(id, word => { hash = mixed(hash, word) })
  hash
}

// Fills `binned` with the hashes of the indications from `first` on, in order by bin.
fn hash_into_bins(edit binned: [u64], all: Indications, first: Size) -> Bounds {
  var hashes = [u64(0); ids_per_job], bounds: Bounds = [0; bins + 1]
  for offset in 0..binned.size {
    at = first + offset
    id = if at < all.measured.size {
      all.measured[at].id
    } else {
      all.unmeasured[at - all.measured.size].id
    }

    hashes[offset] = hash_of(id, all.ids)
    bounds[Int(hashes[offset] % bins) + 1] += 1
  }

  for bin in 0..bins { bounds[bin + 1] += bounds[bin] }
  var next = copy bounds
  for hash in hashes[..binned.size] {
    binned[Int(next[Int(hash % bins)])] = hash
    next[Int(hash % bins)] += 1
  }

  bounds
}

fn may_repeat_in(bin: Size, hashes: [u64], jobs: [Bounds]) -> Bool {
  count = jobs.sum(bounds => Int(bounds[bin + 1] - bounds[bin]))
  mask = (1 << (3 * count).bit_width()) - 1
  var slots = List<u32>()
  slots.grow_by(mask + 1, 0)

  // Ids that were made to collide would take far more steps than this.
  var steps_left = 16 * count
  for job, bounds in jobs {
    for hash in hashes[job * ids_per_job..][Int(bounds[bin])..Int(bounds[bin + 1])] {
      // A hash's low bits choose its slot, and its high ones are kept there. 0 is an empty slot.
      kept = u32(hash >> 32) | 1
      var at = Int(hash / bins) & mask
      while slots[at] != 0 {
        if slots[at] == kept or steps_left == 0 { return true }
        (at, steps_left) = ((at + 1) & mask, steps_left - 1)
      }

      slots[at] = kept
    }
  }

  false
}

// It's true if an id is repeated. It goes by hashes, so very rarely it's true when none is.
pub fn may_repeat(all: Indications) -> Bool {
  var hashes = List<u64>.filled(all.measured.size + all.unmeasured.size, 0)
  var jobs = List<Bounds>.filled(hashes.size.ceil_div(ids_per_job), [0; bins + 1])
  parallel.each_index(jobs.size, job => {
    jobs[job] = hash_into_bins(edit hashes.chunk_up_to(job, ids_per_job), all, job * ids_per_job)
  })

  // A short list isn't worth starting threads for.
  if jobs.size <= 1 {
    return List.filled_by(bins, bin => may_repeat_in(bin, hashes, jobs)).has(true)
  }

  parallel.filled_by(bins, bin => may_repeat_in(bin, hashes, jobs)).has(true)
}
