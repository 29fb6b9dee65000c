// The board that's on the page, and the clock that drives it.
import ./board { Board }
import ./routes

pub var board = Board(routes.trains, local_minute())

live is_at_rest = @board.is_at_rest()

// The time, as the timetable counts it.
fn local_minute() -> Int {
  Clock.now().ms().floor_div(60_000) + Window.utc_offset_minutes()
}

// A board that's at rest asks for no frames.
task animate {
  run while not @is_at_rest

  var last_frame = await Window.next_frame()
  loop {
    now = await Window.next_frame()

    // A hidden tab gets no frames, so a long gap counts as a short one.
    _ = @board.advance(min(now - last_frame, 100.0) / 1000.0)
    last_frame = now
  }
}
