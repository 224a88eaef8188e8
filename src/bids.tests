import random
import ./fixtures { curve }
import ./guess { widest_spread }

// This is `bids_fall`, on which the proofs rest. Rounding matters most where the spread is widest.
test "an agent never bids more for a later bundle" (seed: u32) {
  var rng = random.new(seed)
  serves_all = each(false, true)
  for _ in 0..20 {
    size: BundleSize = rng.between(1, 10) * Int(10).pow(rng.below(9))
    widest = min(widest_spread * F64(size), 1e9)
    spread = if rng.chance(0.3) { widest } else { widest * F64(10).pow(-8.0 * rng.float()) }
    stand = curve(F64(10).pow(9.5 * rng.float()) - 1.0, spread)
    run = PrintRun(0, 0, size, serves_all)

    // Around the mean, in either tail, and out where the tails underflow.
    for spreads in [0.0, 16.0 * rng.float() - 8.0, 80.0 * rng.float() - 40.0] {
      middle = (stand.mean + spreads * spread) / F64(size)
      first = (middle - 20.0).to_int_clamped(0, history.max_copies / size)
      for held in first..min(first + 40, history.max_copies / size) {
        (earlier, later) = (next_bid(stand, 0, held, run), next_bid(stand, 0, held + 1, run))
        expect not beats(later, earlier) and later.sales <= earlier.sales
      }
    }
  }
}
