// The canvas that the garden is drawn on.
import browser
import ./picture/brush { Pen }
import ./picture/scene { Scene }
import ./picture/stage
import ./play

live scene = Scene { yard: play.game.yard, flags: play.game.plot().plan.flags }

fn animate(canvas: HTMLCanvasElement) {
  pen = canvas.get_context("2d") else return
  loop {
    now = await Window.next_frame()
    fit_to_screen(canvas, pen)
    @scene.draw(pen, now / 1000.0)
  }
}

// Gives the canvas one pixel for each of the screen's, so that its lines are sharp.
fn fit_to_screen(canvas: HTMLCanvasElement, pen: Pen) {
  width = (F64(canvas.client_width) * window.device_pixel_ratio).to_int_clamped(320, 2400)
  scale = F64(width) / stage.width
  if canvas.width != width {
    canvas.width = width
    canvas.height = (stage.height * scale).to_int_clamped(1, 2400)
  }

  pen.set_transform(scale, 0, 0, scale, 0, 0)
}

pub view Board() {
  <canvas id="garden" role="img" aria-label="The garden" on.mount={await animate(element)}></canvas>
}
