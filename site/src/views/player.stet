// Plays a rehearsal back, or shows any one stroke of it.
import icons { Icon }
import ../rules/rehearsal { Rehearsal }
import ../wording { describe_stroke }
import ./bridge { Bridge }

pub view Player(rehearsal: Rehearsal) {
  var chosen = 0
  var is_playing = false
  live last = rehearsal.scenes.size - 1
  live position = min(@chosen, @last)

  task play {
    run while @is_playing

    if @position == @last { @chosen = 0 }
    while @position < @last {
      await sleep(600ms)
      @chosen = @position + 1
    }

    @is_playing = false
  }

  <Bridge plan={rehearsal.plan()} scene={rehearsal.scenes[@position]}/>
  <div class="controls">
    <button on.click={@is_playing = not @is_playing}>
      <Icon name={if @is_playing { icons.pause } else { icons.play }}/>
      if @is_playing { "Pause" } else { "Watch it" }
    </button>
    <input
      type="range"
      aria-label="Place in the rehearsal"
      min="0"
      max={@last}
      value={@position}
      on.input={(@chosen, @is_playing) = (value, false)}
    />
    <p class="caption">{caption(rehearsal, @position)}</p>
  </div>
}

fn caption(rehearsal: Rehearsal, position: Int) -> Text {
  if rehearsal.scenes[position].stroke is some(stroke) {
    number = rehearsal.scenes[..=position].count(scene => scene.stroke is not none)
    return "Stroke {number}: {describe_stroke(rehearsal.plan(), stroke)}"
  }

  if position < rehearsal.scenes.size - 1 { return "Up and packed. Change the bearings." }
  if rehearsal.verdict is some(:workable) { "Down on the new bearings" } else { "Out of plates" }
}
