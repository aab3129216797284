// The canvas, which fills the window, and the loop that paints its frames.
import browser
import ./clicks
import ./game
import ./paint/instant { Instant, Oil }
import ./paint/painter { Painter }
import ./play
import ./pointer
import ./viewport
import ./words

// A browser whose graphics restart gives each canvas back blank, even those that are off the page.
var have_graphics_restarted = false

fn prefers_stillness() -> Bool { Window.matches_media("(prefers-reduced-motion: reduce)") }

fn animate(canvas: HTMLCanvasElement) {
  pen = canvas.get_context("2d") else return
  canvas.on_contextrestored(_ => @have_graphics_restarted = true)
  viewport.fit(canvas)
  opened = Clock.monotonic()
  loop { await paint_crossing(pen, opened) }
}

// Draws frames until another crossing is opened.
fn paint_crossing(pen: CanvasRenderingContext2D, opened: MonotonicTime) {
  var painter = Painter(viewport.frame, game.current.place, game.current.journey)
  var last_frame = Clock.monotonic(), leaps_drawn = 0
  while painter.place == game.current.place {
    now = this_instant(opened)
    if @have_graphics_restarted {
      @have_graphics_restarted = false
      painter.repaint(now)
    }

    if viewport.has_changed() {
      viewport.fit(pen.canvas)
      painter.resize(viewport.frame, now)
    }

    // The camera glides, except that a retry is instant and a drag keeps up with the finger.
    has_retried = now.scene.journey.taken.size < leaps_drawn
    cuts = has_retried or now.gaze is :dragged_to(_) or prefers_stillness()
    painter.follow(
      now,
      if cuts { 1.0 } else { 1.0 - (-3.5 * play.seconds_since(last_frame)).exp() },
    )
    last_frame = Clock.monotonic()
    painter.draw(pen, now)
    viewport.note_drawn(painter.camera, painter.rows(now))
    leaps_drawn = now.scene.journey.taken.size
    _ = await Window.next_frame()
  }
}

fn this_instant(opened: MonotonicTime) -> Instant {
  Instant {
    scene: game.current,
    time: if prefers_stillness() { 0.0 } else { play.seconds_since(opened) },
    age: play.event_age(),
    aim: pointer.aim(),
    gaze: play.gaze,
    oil: game.current_walk.map(walked => Oil { before: walked.oil_before, left: walked.oil }),
  }
}

pub view Stage() {
  <div role="presentation" on.click={clicks.click_path(event)}>
    <canvas
      role="img"
      aria-label={words.places(play.settled)}
      class.aiming={pointer.pointed_share is not none}
      on.pointerdown={pointer.press(event)}
      on.pointermove={pointer.move(event)}
      on.pointerup={pointer.lift(event)}
      on.pointercancel={pointer.cancel(event)}
      on.contextmenu={pointer.release_for_menu(event)}
      on.pointerleave={play.point_at(:nothing)}
      on.mount={await animate(element)}
    ></canvas>
  </div>
}
