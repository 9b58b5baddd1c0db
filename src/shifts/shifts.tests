// Random shifts in a small, crowded aisle, with the inspector checking the rules after every step.
import random
import system { FakeDisk, FakeEnv }
import server/saved_state
import /src/bench { new_store }
import ./inspector { Inspector }
import ./steps { Step, random_correction, random_exchanging_step, random_picking_step, random_step }

with Env = FakeEnv {}
with Fs, Disk, FileInfo, FileControl = FakeDisk.new(), saved_state.Store = new_store()

test "the rules hold in any short shift" (steps: List<Step>) {
  var inspector = Inspector()
  for step in steps { inspector.take_step(step) }
  inspector.finish_shift()
}

// Generated lists are too short to fill the racks, so each of these has long shifts of its own.
table Theme  | shifts: Int | rounds: Int {
  general    | 16          | 500
  picking    | 12          | 500
  correcting | 12          | 400
  exchanging | 12          | 400
}

// Returns the kinds of things that happened in any of the shifts.
fn run_long_shifts(theme: Theme) -> Set<Text> {
  var kinds_seen = Set<Text>()
  for seed in 0..theme.shifts {
    with Fs, Disk, FileInfo, FileControl = FakeDisk.new(), saved_state.Store = new_store() {
      var inspector = Inspector(), rng = random.new(u64(seed))
      for _ in 0..theme.rounds { take_round(edit inspector, edit rng, theme, seed) }
      inspector.finish_shift()
      kinds_seen.add_all(inspector.kinds_seen)
    }
  }

  kinds_seen
}

fn take_round(edit inspector: Inspector, edit rng: random.Rng, theme: Theme, seed: Int) {
  inspector.take_step(match theme {
    :general => random_step(edit rng, tampers: seed % 4 != 0)
    :picking | :correcting => random_picking_step(edit rng)
    :exchanging => random_exchanging_step(edit rng)
  })

  if theme is :correcting and rng.below(4) == 0 {
    inspector.take_step(random_correction(edit rng, inspector.model.waiting(:fetch)))
  }
}

test "the rules hold in long shifts, in which everything happens" {
  set_time_limit(120s)
  expect run_long_shifts(:general).has_all(Set.of<Text>([
    "FETCHED PAIRED", "FETCHED SINGLE", "MOVED", "STAND", "BOOKED", "FAILED FULL", "FAILED LOST",
    "FAILED LOCKED", "PASSED",
  ]))
}

test "the rules hold in long shifts with picks" {
  set_time_limit(120s)
  expect run_long_shifts(:picking).has_all(Set.of<Text>([
    "PICKED", "REPLACED", "ONE SHORT", "STAND", "BOOKED", "FAILED LOST", "FAILED LOCKED",
  ]))
}

test "the rules hold in long shifts with corrections" {
  set_time_limit(120s)
  expect run_long_shifts(:correcting).has_all(Set.of<Text>([
    "GOODS OK",
    "GOODS REFUSED UNKNOWN",
    "GOODS REFUSED PENDING",
    "LET GO",
    "ENDED BY GOODS",
    "STAND",
    "BOOKED",
    "FAILED LOST",
    "FAILED LOCKED",
  ]))
}

test "the rules hold in long shifts in which pallets change places" {
  set_time_limit(120s)
  expect run_long_shifts(:exchanging).has_all(Set.of<Text>([
    "SWAPPED AT F", "SWAPPED AT R", "CHANGED LANES", "WRITTEN OFF", "BOOKED ALONE", "PICKED",
  ]))
}
