// Plays the latest outing in real time. Its result is already in the game, so it's safe to skip.
import ./picture/acting { Beat }
import ./rules/outing { Outing }
import ./rules/yard { Dig }

var digs: List<Dig> = []
var ended_early = false
var beats: List<Beat> = []
var beats_done: Size = 0

// This is how far into the current beat he is.
pub var seconds = 0.0

pub live beat: Beat? = @beats.get(@beats_done)
pub live is_playing = @beat is not none
pub live was_stuck = @ended_early and not @is_playing
pub live digs_seen: List<Dig> = @digs[..@beat?.digs_done else @digs.size]

pub fn start(outing: Outing) {
  clear()
  @digs = outing.stops.map(stop => stop.dig)
  @ended_early = outing.ended_early()
  @beats = acting.script(outing)
}

pub fn skip_to_end() { @beats_done = @beats.size }

pub fn clear() {
  @digs = []
  @ended_early = false
  @beats = []
  @beats_done = 0
  @seconds = 0.0
}

task advance {
  run while @is_playing

  var last_frame = await Window.next_frame()
  loop {
    now = await Window.next_frame()

    // A hidden tab gets no frames, so a long gap counts as a short one.
    @seconds += min(now - last_frame, 120.0) / 1000.0
    last_frame = now
    if @beat is some(beat) and @seconds >= beat.seconds() {
      @beats_done += 1
      @seconds = 0.0
    }
  }
}
