// The board's time, which follows the device's clock but never goes back unasked.
part of state

pub var device_now = clock.now()
var is_visible = true

// The latest time that the device's clock has shown. It's kept apart from the home, so that neither
// Undo nor a saved copy can take it back.
live seen = storage.slot("soup-pot-board-seen", Minute(0), shows_notice: false)

pub live now = board_time(@device_now, @seen.value, @home)
pub live is_clock_behind = is_behind(@device_now, @now)

fn read_clock() {
  @device_now = clock.now()
  if @device_now > @seen.value { @seen.set(@device_now) }
}

// The way out for a board that has seen a time that was wrong, and would otherwise wait for it.
pub fn trust_clock() {
  at = clock.now()
  latest = @seen.value
  open_meal = clock.meal_open_at(at)
  @device_now = at
  @saved.change(it => it.pull_back(at, open_meal, board_time(at, latest, it) - at))
  @seen.set(at)
  forget_steps()
}

task keep_time {
  run while @is_visible

  loop {
    read_clock()
    await sleep(clock.until_next_minute())
  }
}

// The time stands still while the page is out of sight, so it's read as soon as anyone looks.
task catch_up {
  loop {
    await Window.wait_for(["focus", "visibilitychange"])
    @is_visible = Window.is_visible()
    read_clock()
  }
}
