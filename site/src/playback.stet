// The race's clock. Times are in milliseconds from the start of the race.

pub var now = 0
pub var is_playing = false

var stop_at = 0

pub live has_begun = @now > 0 or @is_playing

pub fn play_until(end: Int) {
  @stop_at = end
  @is_playing = true
}

pub fn pause_at(time: Int) {
  @now = time
  @is_playing = false
}

task keep_time {
  run while @is_playing

  var last_frame = await next_frame()
  loop {
    frame = await next_frame()

    // A hidden tab gets no frames, and the race waits for it.
    @now = min(@now + min(frame - last_frame, 500), @stop_at)
    last_frame = frame
    if @now == @stop_at { @is_playing = false }
  }
}

fn next_frame() -> Int {
  (await Window.next_frame()).to_int_clamped(0, Int.max_value())
}
