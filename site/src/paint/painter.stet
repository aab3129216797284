// Puts the picture together, from the back to the front.
import browser
import ../rules/journey { Journey }
import ../rules/market { Number }
import ./backdrop
import ./brush { Pen }
import ./buildings
import ./camels
import ./camera { Camera, Frame }
import ./geometry { Point, progress }
import ./layout { Layout }

// What's kept from frame to frame, for one crossing in one size of window.
pub type Painter {
  pub readonly frame: Frame,
  pub readonly number: Number,
  layout: Layout,
  backdrop: HTMLCanvasElement,
  buildings: HTMLCanvasElement,
  camera: Camera,
}

pub fn Painter.new(frame: Frame, number: Number, journey: Journey) -> Painter {
  layout = Layout(journey, number)
  dusk = progress(F64(number), 1.0, F64(market.chapters.size))
  Painter {
    frame,
    number,
    layout,
    backdrop: backdrop.paint(frame, dusk),
    buildings: buildings.paint(layout),
    camera: camera.following(frame, journey.you(), journey.them(), journey.gate()),
  }
}

pub fn Painter.draw(self, pen: Pen, time: F64) {
  pen.save()
  pen.scale(F64(pen.canvas.width) / @frame.width, F64(pen.canvas.height) / @frame.height)
  pen.draw_image(@backdrop, 0, 0, @frame.width, @frame.height)

  origin = @camera.on_screen(@frame, Point(0.0, 0.0))
  pen.translate(origin.x, origin.y)
  pen.scale(@camera.zoom, @camera.zoom)
  camels.draw(pen, @layout, time, 0, 0.0)
  buildings.draw(pen, @buildings, @layout)
  pen.restore()
}
