// The long shawl that hides the second path.
import browser
import ./brush { Pen, line }
import ./geometry { Point, Span, ease, mix, progress, x_of }
import ./pigments { Pigment, cotton, madder, ochre, plum, sand }

pub const top_hem = -404.0
const bottom_hem = -242.0
const thread_spacing = 14.0

// Where the hand behind the cloth presses it, and how hard, from 0 to 1.
pub data Press { x: F64, force: F64 }

pub data Shawl { gate: Int, time: F64, press: Press }

fn Shawl.left(self) -> F64 { x_of(-2) }
fn Shawl.right(self) -> F64 { x_of(@gate + 2) }

// Where a point of the cloth has drifted to. `down` is 0 at the top hem and 1 at the bottom.
fn Shawl.at(self, x: F64, down: F64) -> Point {
  looseness = ease(progress(min(x - @left(), @right() - x), 140.0, 0.0))
  drift = 9.0 * (x / 120.0 - @time * 0.9 + down * 1.3).sin()
    + 3.5 * (x / 47.0 - @time * 1.5 + down * 2.5).sin()
  swell = @press.force * (-((x - @press.x) / 58.0).powi(2)).exp()
  spread = 1.0 + 0.42 * swell - 0.25 * looseness
  y = mix(top_hem, bottom_hem, 0.5 + (down - 0.5) * spread) + drift * (1.0 + 1.6 * looseness)
  Point(x + 9.0 * (x / 90.0 - @time * 0.7 + down * 2.4).sin(), y)
}

fn Shawl.along(self, threads: [F64], down: F64) -> List<Point> { threads.map(x => @at(x, down)) }

fn Shawl.across(self, x: F64) -> List<Point> { List.filled_by(6, i => @at(x, F64(i) / 5.0)) }

fn Shawl.band(self, threads: [F64], top: F64, bottom: F64) -> List<Point> {
  @along(threads, top) + @along(threads, bottom).reversed()
}

pub fn Shawl.draw(self, pen: Pen, seen: Span) {
  count = ((@right() - @left()) / thread_spacing).to_int_clamped()
  threads = List
    .filled_by(count + 1, i => @left() + thread_spacing * F64(i))
    .filter(x => seen.is_near(x, 200.0))

  brush.fill(pen, @band(threads, 0.5, 1.1), plum.css(0.16))
  brush.follow(pen, @band(threads, 0.0, 1.0))
  pen.fill_style =
    brush.graded(pen, top_hem, bottom_hem, [cotton.css(0.96), cotton.mixed(sand, 0.2).css(0.92)])
  pen.fill()
  @borders(pen, threads)
  @folds(pen, threads)
  @fringe(pen, @left(), -1.0)
  @fringe(pen, @right(), 1.0)
}

fn Shawl.borders(self, pen: Pen, threads: [F64]) {
  for (hem, inward) in [(0.0, 1.0), (1.0, -1.0)] {
    brush.fill(pen, @band(threads, hem, hem + 0.085 * inward), madder.css(0.9))
    line(pen, @along(threads, hem + 0.115 * inward), 1.6, ochre.css(0.8))
    zigzag = threads.flat_map(x => [
      @at(x - thread_spacing / 2.0, hem + 0.065 * inward),
      @at(x, hem + 0.02 * inward),
    ])
    line(pen, zigzag, 1.2, cotton.css(0.75))
  }
}

// The cloth is shaded by how far each part of it has turned from the light.
fn Shawl.folds(self, pen: Pen, threads: [F64]) {
  shade = Pigment(0x96586c)
  shading = pen.create_linear_gradient(@left(), 0, @right(), 0)
  for x in threads {
    turn = 0.6 * (x / 60.0 - @time * 1.1).sin() + 0.4 * (x / 23.0 - @time * 1.4).sin()
    shading.add_color_stop(progress(x, @left(), @right()), shade.css(0.11 * (turn + 1.0)))
  }

  brush.follow(pen, @band(threads, 0.0, 1.0))
  pen.fill_style = shading
  pen.fill()

  for x in threads.filter(thread => (thread * 7.7).sin() > 0.45 and thread < @right() - 200.0) {
    brush.fill(pen, @crease(x, 0.0) + @crease(x, 0.07).reversed(), shade.css(0.07))
  }
}

// A crease slants down the cloth from `x`, and hangs lower in its middle by `sag`.
fn Shawl.crease(self, x: F64, sag: F64) -> List<Point> {
  start = 0.32 + 0.22 * (x * 3.3).sin()
  List.filled_by(8, i => {
    part = F64(i) / 7.0
    @at(x + 190.0 * part, start + 0.36 * part + (0.2 + 4.0 * sag) * part * (1.0 - part))
  })
}

fn Shawl.fringe(self, pen: Pen, x: F64, outward: F64) {
  for tassel in 0..=12 {
    root = @at(x, F64(tassel) / 12.0)
    sway = 5.0 * (@time * 2.0 + F64(tassel) * 0.7).sin()
    brush.line_shape(
      pen,
      "M{root.x} {root.y}q{14.0 * outward} {-sway} {28.0 * outward} {6.0 + sway}",
      1.6,
      cotton.css(0.85),
    )
  }

  line(pen, @across(x), 5.0, madder.css(1.0))
}
