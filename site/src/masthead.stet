// The bar along the top: the title, this year's waves and the game's controls.
import icons { Icon }
import widgets/dialog
import ./game
import ./help
import ./rules/waves
import ./sound
import ./wording

pub view Masthead() {
  <header class="masthead">
    <h1>"Penguins " <small>"Below the Splashdown"</small></h1>
    <Forecast/>
    <div class="controls">
      <button class="play" on.click={game.toggle_play()}>
        if game.is_playing {
          <Icon name={icons.pause}/> "Pause"
        } else {
          <Icon name={icons.play}/> "Play"
        }
      </button>
      <Control label="Fast forward" aria-pressed={game.is_fast} on.click={game.toggle_speed()}>
        <Icon name={icons.fast_forward}/>
      </Control>
      <Control label="Sound" aria-pressed={sound.is_on} on.click={sound.toggle()}>
        <Icon name={if sound.is_on { icons.volume_2 } else { icons.volume_x }}/>
      </Control>
      <Control label="Start over" on.click={ask_to_start_over()}>
        <Icon name={icons.rotate_ccw}/>
      </Control>
      <Control label="How to play" on.click={help.open()}>
        <Icon name={icons.circle_question_mark}/>
      </Control>
    </div>
  </header>
}

view Control(label: Str, children: view(), ...button) {
  <button class="ghost icon" aria-label={label} data-tip={label} ...>children()</button>
}

view Forecast() {
  live heights = game.colony.heights()
  live broken = waves.broken(game.colony.now)
  live seconds = waves.seconds_to_crest(game.colony.now)

  <div class="forecast">
    <p>
      <strong>"Year {game.year}"</strong>
      <span role="timer">
        if @heights.get(@broken) is some(next) {
          "{next} cm wave in {@seconds} s"
        } else {
          "No more waves"
        }
      </span>
    </p>
    <ol aria-label="This year's waves, in centimeters">
      for i, height in @heights key i {
        shift = game.colony.valve.shifts[i]
        <li
          class.past={i < @broken}
          aria-current={i == @broken}
          style.height="{height * 3 / 5 + 10}px"
        >
          "{height}"
          if shift != 0 { " " <small>{wording.shift(shift)}</small> }
        </li>
      }
    </ol>
  </div>
}

action ask_to_start_over() {
  skip if running

  game.pause()
  var detail = "The pairs will forget every year, and the pebbles every nest."
  if game.has_other_saves() {
    detail += " A saved colony that couldn't be read will be erased too."
  }

  if await dialog.confirm(
    "Start a new colony?",
    detail: detail,
    accept: "Erase and start over",
    is_destructive: true,
  ) {
    game.start_over()
  }
}
