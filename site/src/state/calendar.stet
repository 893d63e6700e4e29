// The day that's being looked at.
import ../rules/mesh { Day, last_day }
import ./blind

pub var day: Day = 0

// The picture glides from one day to the next, so this may lie between two.
pub var shown_day = 0.0

// Whatever asks for another day, shut days stay on the first night.
tested claim not blind.are_days_shut or (@day == 0 and @shown_day == 0.0)

const days_a_second = 14.0

pub fn go_to(chosen: Day) {
  play.stop()
  @day = if blind.are_days_shut { 0 } else { chosen }
}

// Goes to a day at once, with no glide.
pub fn jump_to(chosen: Day) {
  go_to(chosen)
  @shown_day = F64(@day)
}

// Clearing the browser's storage can shut the days while the cuts stay as they were.
task stay_shut {
  run while blind.are_days_shut

  jump_to(0)
}

task glide {
  run while @shown_day != F64(@day)

  var last_frame = await Window.next_frame()
  loop {
    now = await Window.next_frame()
    stride = days_a_second * (now - last_frame) / 1000.0
    last_frame = now
    @shown_day = F64(@day).clamp(@shown_day - stride, @shown_day + stride)
  }
}

// Runs through the days from the first to the last.
pub action play() {
  restart if running

  if blind.are_days_shut { return }
  (@day, @shown_day) = (0, 0.0)
  for next in 1..=last_day {
    await sleep(280ms)
    @day = next
  }
}
