// Lemmas on how many bits a mask has.
import masks

pub proof fn clearing_leaves_one_fewer(mask: u64) {
  claim masks.clear_first_set_bit(mask).count_ones() == max(mask.count_ones() - 1, 0)
  claim (mask == 0) == (mask.count_ones() == 0)
}

// A mask of the bytes that pass a test has a bit for each of them.
pub proof fn mask_counts_bytes(mask: u64, bytes: [u8], passes: fn(u8) -> Bool) {
  require bytes.size <= 64,
    every k in 0..64 { has_bit(mask, k) == (k < bytes.size and passes(bytes[k])) }
  claim mask.count_ones() == bytes.count(passes)

  prove every n in 0..65 {
    count_ones(mask, n) == bytes[..min(n, bytes.size)].count(passes)
  }
}
