import random
import ./fit { Curve }
import ./plain { on_one_van }

test "a minimum is rounded up, and a maximum down" {
  expect quota_of(Limit { minimum: 26, maximum: 99 }, 25) == Quota { least: 2, most: 3 }
  expect quota_of(Limit { minimum: 25, maximum: 100 }, 25) == Quota { least: 1, most: 4 }
  expect quota_of(Limit { maximum: 24 }, 25) == Quota { least: 0, most: 0 }
}

test "limits that can't be met are refused for the first reason that applies" {
  (run, narrow) = (PrintRun(107, 7, 25), Limit { minimum: 30, maximum: 40 })
  expect Bounds(on_one_van([Limit { minimum: 500 }, narrow, narrow]), run) fails :no_bundles_fit(1)
  expect Bounds(
    on_one_van([Limit { minimum: 51 }, Limit { minimum: 26 }]),
    run,
  ) fails :run_too_small(125)
  expect Bounds(
    on_one_van([Limit { maximum: 74 }, Limit { maximum: 49 }]),
    run,
  ) fails :run_too_large(32)
}

test "the largest minimum isn't taken to be above a blank maximum" {
  expect Bounds(
    on_one_van([Limit { minimum: history.max_copies }]),
    PrintRun(9, 0, 3),
  ) fails :run_too_small(1_000_000_002)
}

test "an agent has reached the first limit that fits" {
  expect reached(Limit { maximum: 0 }, 0, 25) == :closed
  expect reached(Limit { minimum: 26, maximum: 74 }, 2, 25) == :minimum
  expect reached(Limit { minimum: 1, maximum: 74 }, 2, 25) == :maximum
  expect reached(Limit { maximum: 24 }, 0, 25) == :maximum
  expect reached(Limit { minimum: 25, maximum: 75 }, 2, 25) is none
  expect reached(Limit { maximum: 25 }, 0, 25) is none
  expect reached(Limit {}, each(0, history.max_copies), 1) is none
}

test "the first van that can't hold its minimums is refused, before a run that can't" {
  agents = [
    Limit { minimum: 25 },
    Limit { minimum: 26 },
    Limit { minimum: 1 },
    Limit { minimum: 1 },
  ]
  limits = Limits { agents, van_of: [0, 1, 2, 1], capacities: [25, 74, 0] }
  expect Bounds(limits, PrintRun(25, 0, 25)) fails :van_too_small(1, 75)
}

test "a van takes the less of its capacity and its agents' maximums" {
  agents = [Limit { maximum: 60 }, Limit {}, Limit { maximum: 25 }]
  limits = Limits { agents, van_of: [0, 1, 0], capacities: [500, 124] }
  expect Bounds(limits, PrintRun(203, 3, 25)) fails :run_too_large(28)
  expect Bounds(limits, PrintRun(203, 28, 25)).room == [3, 4]
}

test "a refusal's figure is just where the plain version begins to find a list" (seed: u32) {
  var rng = random.new(seed)
  (count, size) = (rng.between(1, 6), rng.between(1, 30))
  limits = plain.any_limits(edit rng, count, rng.between(1, 3), 100)
  curves = List.filled(count, Curve { mean: 50.0, spread: 10.0 })
  for bundles in [0, 100 * count / size] {
    run = PrintRun(bundles * size + 7, 7, size)
    _ = Bounds(limits, run) catch unmet {
      (copies, step) = match unmet {
        :run_too_small(needed) => (needed, -1)
        :run_too_large(reserve) => (run.copies - reserve, 1)
        :no_bundles_fit(_) | :van_too_small(_, _) => continue
      }

      expect copies % size == 0
      expect plain.hand_out(curves, limits, copies / size, size) is not none
      expect plain.hand_out(curves, limits, copies / size + step, size) is none
      continue
    }
  }
}
