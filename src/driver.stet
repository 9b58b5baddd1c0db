// Makes time pass for the crane. A move is saved when it's planned and takes effect when it ends,
// so one that a restart interrupts just takes its whole time again.
import tasks
import server/rules
import ./state { database }

// How many times faster than a real crane this one runs.
pub type Speed = Int where it >= 1

// Runs until it's canceled.
pub fn run(speed: Speed) {
  while not tasks.is_canceled() {
    drive_one_move(speed) catch e {
      if tasks.is_canceled() { return }
      Log.line("the crane is held up: {e}")
      _ = tasks.sleep(1s)
    }
  }
}

fn drive_one_move(speed: Speed) {
  time = database.state().aisle.move_time() else return wait_for_move()
  if tasks.sleep(time / speed) is :woke {
    database.change(rules.no_caller(), (state, _) => state.finish_move())
  }
}

fn wait_for_move() {
  news = database.watch(state => state.aisle.activity is :moving(_))
  _ = news.key.wait_until(forever, () => news.is_due())
}
