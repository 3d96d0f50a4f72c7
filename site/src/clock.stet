// The time, for a screen that may be left open.
import ../../share/calendar

// Follows the clock by the minute.
pub helper ticking_clock() {
  pub var now = Clock.now()
  pub live today = calendar.today(@now)

  task tick {
    restart on @now

    loop {
      await sleep(1m - Duration.from_ms(@now.ms().floor_mod(60_000)))
      @now = Clock.now()
    }
  }

  // A timer stands still while the phone sleeps.
  task look_when_it_is_picked_up {
    loop {
      await Window.wait_for(["visibilitychange", "focusin", "pointerdown", "keydown"])
      @now = Clock.now()
    }
  }
}
