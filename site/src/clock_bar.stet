// The county's date and time, and the buttons that run it.
import icons { Icon }
import ./console { Speed }
import ./rules/calendar

pub view ClockBar() {
  now = console.session.county.now()

  <div class="clock">
    <p class="now">
      <strong>{calendar.date_text(calendar.day_of(now))}</strong>
      <span class="muted">{calendar.time_text(now)}</span>
    </p>
    <button class="primary run" on.click={console.toggle_clock()}>
      if console.is_running {
        <Icon name={icons.pause}/>"Pause"
      } else {
        <Icon name={icons.play}/>"Run"
      }
    </button>
    <div class="segmented wide-only" role="group" aria-label="Speed">
      for speed in Speed.all {
        <button aria-pressed={speed == console.speed} on.click={console.set_speed(speed)}>
          {speed.label}
        </button>
      }
    </div>
    <button aria-label="Skip a day" on.click={console.skip_days(1)}>"+ Day"</button>
    <button aria-label="Skip a week" on.click={console.skip_days(7)}>"+ Week"</button>
  </div>
}
