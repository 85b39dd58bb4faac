// The canvas that the garden is drawn on.
import browser
import page
import ./picture/brush { Pen }
import ./picture/growth { Growth }
import ./picture/marks
import ./picture/scene { Scene }
import ./picture/stage { Point }
import ./play
import ./playback
import ./rules/grid { Spot }
import ./wording

live is_marked =
  play.shows_matches and not playback.is_playing and play.game.standing() == :laying_out

live scene = Scene {
  yard: play.beat.yard,
  likenesses: if @is_marked {
    marks.likenesses(play.preview?.yard else play.game.yard)
  } else {
    []
  },
  flags: play.game.flags(),
  cursor: if playback.is_playing { none } else { play.cursor },
  preview: play.preview?.yard,
  in_hand: play.in_hand,
  is_finished: play.game.standing() == :finished,
}

fn animate(canvas: HTMLCanvasElement) {
  pen = canvas.get_context("2d") else return
  var growth = Growth(@scene.yard.garden)
  var last_frame: F64? = none
  loop {
    now = await Window.next_frame()
    growth.advance(@scene.yard.garden, (now - (last_frame else now)) / 1000.0)
    last_frame = now

    // For those who ask for less motion, only an outing moves.
    is_still = Window.matches_media("(prefers-reduced-motion: reduce)") and not playback.is_playing
    fit_to_screen(canvas, pen)
    @scene.draw(
      pen,
      play.beat.stance(playback.seconds),
      growth,
      if is_still { 0.0 } else { now / 1000.0 },
      stage.text_size(F64(canvas.client_width)),
    )
  }
}

// Gives the canvas one pixel for each of the screen's, so that its lines are sharp.
fn fit_to_screen(canvas: HTMLCanvasElement, pen: Pen) {
  width = (F64(canvas.client_width) * window.device_pixel_ratio).to_int_clamped(320, 2400)
  scale = F64(width) / stage.width
  if canvas.width != width {
    canvas.width = width
    canvas.height = (stage.height * scale).round().to_int_clamped(1, 2400)
  }

  pen.set_transform(scale, 0, 0, scale, 0, 0)
}

fn spot_of(event: PointerEvent) -> Spot? {
  stage.spot_under(Point { x: event.x, y: event.y } * (stage.width / event.width))
}

fn press_key(event: KeyEvent) {
  match event.key {
    "ArrowLeft" => play.move_cursor(-1, 0)
    "ArrowRight" => play.move_cursor(1, 0)
    "ArrowUp" => play.move_cursor(0, -1)
    "ArrowDown" => play.move_cursor(0, 1)
    "Enter" | " " => if not event.repeat { play.choose_at_cursor() }
    else => return
  }

  event.prevent_default()
}

fn caption() -> Text {
  if playback.is_playing { return "Mungo is out, so the garden will have to wait." }
  if play.refusal is some(refusal) { return wording.explain(refusal, play.game, play.can_undo) }
  if play.in_hand is some(from) { return wording.describe_move(play.game, from, play.cursor) }
  spot = play.cursor else return "Pick a tool, and then a spot in the garden."
  wording.describe_spot(play.game, spot)
}

fn is_in_view() -> Bool {
  picture = page.rect("#garden") else return false
  picture.y >= 0.0 and picture.y + picture.height <= F64(Window.size().1)
}

pub view Board() {
  // This scrolls just once, as he sets out, so the player can still scroll away.
  task show_outing {
    run while playback.is_playing

    if not is_in_view() { Window.scroll_into_view("garden") }
  }

  <canvas
    id="garden"
    key={play.game.name}
    role="button"
    tabindex="0"
    aria-label="The garden. The arrow keys move, and Enter uses the tool."
    on.mount={await animate(element)}
    on.pointermove={if not event.touch { play.point_at(spot_of(event)) }}
    on.pointerleave={play.point_at(none)}
    // A tap sends this too, just where its click lands, and a swipe doesn't.
    on.mousedown={if event.button == 0 { play.start_press(spot_of(event)) }}
    on.click={
      play.point_at(spot_of(event))
      play.end_press()
    }
    on.focus={play.show_preview(true)}
    on.blur={play.show_preview(false)}
    on.keydown={press_key(event)}
  ></canvas>
  <p class="caption" class.danger={play.refusal is not none} role="status">{caption()}</p>
}
