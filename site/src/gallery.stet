// The dialog for choosing a garden.
import browser
import icons { Icon }
import widgets/dialog
import ./picture/acting
import ./picture/growth { Growth }
import ./picture/scene { Scene }
import ./picture/stage
import ./play
import ./rules/game { Game }
import ./rules/plots { PlotName }
import ./stories { story_of }
import ./wording

const thumbnail_width = 384.0

pub view Gallery(on.close) {
  <dialog.Dialog class="gallery" aria-label="Choose a garden" on.close={on.close()}>
    <header class="row">
      <h2>"Choose a garden"</h2>
      <button class="ghost end" on.click={on.close()}>"Close"</button>
    </header>
    <div class="plots">
      for name in PlotName.all {
        <PlotButton
          name={name}
          on.choose={
            play.open(name)
            on.close()
          }
        />
      }
    </div>
  </dialog.Dialog>
}

view PlotButton(name: PlotName, on.choose) {
  live tally = play.progress.game_in(name).tally

  <button class="plain choice" aria-current={play.game.name == name} on.click={on.choose()}>
    <canvas
      width={thumbnail_width}
      height={thumbnail_width * stage.height / stage.width}
      aria-hidden="true"
      on.mount={draw_thumbnail(element, play.progress.game_in(name))}
    ></canvas>
    <span>{story_of(name).title}</span>
    if play.progress.rosettes.get(name) is some(rosette) {
      <small class="rosette-{rosette.name}"><Icon name={icons.award}/>{rosette.name}</small>
    }
    if @tally.wins > 0 {
      <small class={if @tally.golds > 0 { "rosette-gold" } else { "rosette-silver" }}>
        <Icon name={icons.award}/>{wording.tally(@tally)}
      </small>
    }
  </button>
}

fn draw_thumbnail(canvas: HTMLCanvasElement, game: Game) {
  pen = canvas.get_context("2d") else return
  scale = F64(canvas.width) / stage.width
  pen.scale(scale, scale)
  still = Scene { yard: game.yard, flags: game.flags() }
  still.draw_garden(pen, acting.waiting_in(game.yard).stance(0.0), Growth(game.yard.garden), 0.0)
}
