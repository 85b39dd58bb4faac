// Plays the latest outing in real time. Its result is already in the game, so it's safe to skip.
import ./picture/acting { Beat }
import ./rules/outing { Entry, Outing }

pub var latest: Outing? = none
var beats: List<Beat> = []
var beats_done: Size = 0

// This is how far into the current beat he is.
pub var seconds = 0.0

pub live beat: Beat? = @beats.get(@beats_done)
pub live is_playing = @beat is not none
pub live was_stuck = (@latest?.ended_early() else false) and not @is_playing
live diary: List<Entry> = @latest?.diary() else []
pub live digs_seen: List<Entry> = @diary[..@beat?.digs_done else @diary.size]

pub fn start(outing: Outing) {
  claim @latest == outing and acting.act_outing(@beats, outing) and @beats_done == 0

  script = acting.script(outing)
  clear()
  @latest = outing
  @beats = script
}

pub fn skip_to_end() { @beats_done = @beats.size }

pub fn clear() {
  @latest = none
  @beats = []
  @beats_done = 0
  @seconds = 0.0
}

task advance {
  run while @is_playing

  var last_frame = await Window.next_frame()
  loop {
    now = await Window.next_frame()

    // A hidden tab gets no frames, so a long gap counts as a short one.
    @seconds += min(now - last_frame, 120.0) / 1000.0
    last_frame = now
    if @beat is some(beat) and @seconds >= beat.seconds() {
      @beats_done += 1
      @seconds = 0.0
    }
  }
}
