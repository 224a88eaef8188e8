// The copies that were printed for a night, and the bundles that they make.
import ./history { Copies }

pub type BundleSize = Int where 1 <= it <= history.max_copies

// The copies to divide. There's no such value unless they make whole bundles.
pub type PrintRun {
  pub readonly copies: Copies,
  pub readonly reserve: Copies,
  pub readonly bundle_size: BundleSize,
  pub readonly bundles: Copies,
  pub readonly serves_all: Bool,  // Whether first bundles go out before anyone's extra ones.
}
  claim @bundles * @bundle_size + @reserve == @copies

pub type RunProblem = reserve_too_large | loose_copies(Int)

pub fn PrintRun.new(
  copies: Copies,
  reserve: Copies,
  bundle_size: BundleSize,
  serves_all: Bool = false,
) -> PrintRun {
  claim succeeds == (reserve <= copies and (copies - reserve) % bundle_size == 0)
  claim if succeeds {
    result.copies == copies
      and result.reserve == reserve
      and result.bundle_size == bundle_size
      and result.serves_all == serves_all
  }

  if reserve > copies { fail RunProblem.reserve_too_large }
  loose = (copies - reserve) % bundle_size
  if loose != 0 { fail RunProblem.loose_copies(loose) }
  PrintRun { copies, reserve, bundle_size, bundles: (copies - reserve) / bundle_size, serves_all }
}

// Some of the run's bundles, as a run of their own.
pub fn PrintRun.portion(self, bundles: Copies) -> PrintRun {
  require bundles <= @bundles

  PrintRun { ..self, copies: bundles * @bundle_size, reserve: 0, bundles }
}
