// The row of tools under the garden.
import browser
import ./picture/brush { at }
import ./picture/grounds
import ./picture/props
import ./picture/stage { Point }
import ./play
import ./rules/garden { grown_age }
import ./rules/tools { Tool }

pub view Barrow() {
  offered = play.game.tools()

  <div class="barrow" role="group" aria-label="Tools" style.--tools={offered.size}>
    for tool in offered key tool.label() { <ToolButton tool={tool}/> }
  </div>
}

view ToolButton(tool: Tool) {
  live left = if tool is :on_spot(:piece(piece)) { play.game.left_in_barrow(piece) } else { none }

  <button
    class="tool"
    class.spent={@left == 0}
    aria-pressed={play.tool == tool}
    on.click={play.pick_tool(tool)}
  >
    <canvas width="96" height="96" aria-hidden="true" on.mount={draw_icon(element, tool)}></canvas>
    <span>{tool.label()}</span>
    if @left is some(count) { <small>"{count} left"</small> }
  </button>
}

fn draw_icon(canvas: HTMLCanvasElement, tool: Tool) {
  pen = canvas.get_context("2d") else return
  middle = Point { x: 48.0, y: 52.0 }
  match tool {
    :on_spot(:piece(piece)) =>
      at(pen, middle, () => grounds.draw_tile(pen, :piece(piece)), scale: 1.15)
    :on_spot(:sapling(species)) =>
      at(pen, middle, () => grounds.draw_tile(pen, :tree(species, grown_age)))
    :on_spot(:rake) => at(pen, middle, () => props.rake(pen), turn: 0.6)
    :move => at(pen, middle, () => props.arrows(pen))
  }
}
