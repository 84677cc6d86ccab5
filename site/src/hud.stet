// The figures that lie over the picture during a day.
import icons { Icon }
import ./game
import ./rules/orders { wears_ribbon }
import ./rules/tiles { active_tiles, spell, suspended_tiles }

pub view Hud() {
  live seconds_left = game.day.ms_left.ceil_div(1000)

  <header>
    <p class="chip eggs"><Icon name={icons.egg}/>{game.day.eggs.with_noun("egg", "eggs")}</p>
    <p class="chip daylight" class.late={@seconds_left <= 10} role="timer">
      <Icon name={icons.sun}/>
      "{@seconds_left} s"
    </p>
    <button class="icon round" aria-label="Pause" title="Pause (Esc)" on.click={game.pause()}>
      <Icon name={icons.pause}/>
    </button>
    if game.is_practicing { <p class="practice">"Practice"</p> }
  </header>
  if not game.day.is_won() { <Transcript/> }
}

// What the canvas shows, as text for a screen reader.
view Transcript() {
  <div class="sr-only">
    <p class="word">{spell(active_tiles(game.day))}</p>
    <ol class="suspended" aria-label="Suspended words">
      for depth, tiles in suspended_tiles(game.day) key depth { <li>{spell(tiles)}</li> }
    </ol>
    <ul class="chickens" aria-label="Chickens">
      for chicken in game.day.yard.chickens key chicken.word {
        <li
          class.in-reach={game.day.chicken_in_reach() == chicken}
          aria-description={if wears_ribbon(chicken.word, game.day) { "in a ribbon" }}
        >
          {chicken.word}
        </li>
      }
    </ul>
  </div>
}
