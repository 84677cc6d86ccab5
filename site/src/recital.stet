// The end of a day: what it came to, and the bard's ballad, a couplet at a time.
import icons { Icon }
import ./art/hues { hue_at }
import ./game
import ./rules/ballad { Couplet, compose }
import ./rules/day { multiplier }
import ./rules/utterance { in_one_breath, utterance }

const couplet_time = 2600ms

// Deeper digressions than this are set in no further, or there'd be no room for their words.
const deepest_indent = 6

pub view Recital() {
  live couplets = compose(game.today)
  var sung = 1

  task sing {
    run while @sung < @couplets.size

    loop {
      await sleep(couplet_time)
      @sung += 1
    }
  }

  <section class="recital" aria-label="The bard’s ballad">
    <Verdict/>
    <div class="scroll" tabindex="0" role="log" aria-label="Verses">
      <div>
        <p class="utterance">
          for at, phrase in utterance(game.today) key at {
            <span style.color={hue_at(phrase.depth).color}>{phrase.text}</span>
          }
        </p>
        for at, couplet in @couplets[..@sung] key at { <Verse couplet={couplet}/> }
        if @sung < @couplets.size {
          <button class="link" on.click={@sung = @couplets.size}>"Show the whole ballad"</button>
        }
      </div>
    </div>
    <footer>
      <button class="primary" autofocus on.click={game.begin(game.today.quest)}>
        "Play again"
      </button>
      <button on.click={game.go_home()}>"Quests"</button>
      <CopyButton couplets={@couplets}/>
    </footer>
  </section>
}

view Verdict() {
  live today = game.today
  live eggs = @today.eggs.with_noun("egg", "eggs")

  <header>
    if @today.is_won() {
      <h1>"The {@today.quest.foe} is vanquished"</h1>
    } else {
      <h1>"The sun set first"</h1>
    }
    <ul class="tally">
      <li class="basket">
        <Icon name={icons.egg}/>
        if @today.is_won() or @today.eggs == 0 { {@eggs} } else { "{@eggs} lost to the fox" }
      </li>
      <li>"{@today.caught_words().size.with_noun("hen", "hens")} caught"</li>
      if @today.deepest_catch() is some(depth) { <li>"Deepest catch ×{multiplier(depth)}"</li> }
    </ul>
  </header>
}

view Verse(couplet: Couplet) {
  <p
    class="verse"
    style.margin-inline-start="{min(couplet.depth, deepest_indent) * 2}%"
    style.border-color={hue_at(couplet.depth).color}
  >
    <span>"{couplet.first} "</span>
    <span>{couplet.second}</span>
  </p>
}

view CopyButton(couplets: [Couplet]) {
  var label = "Copy"

  action copy_ballad() {
    restart if running

    verses = couplets.map(couplet => "{couplet.first}\n{couplet.second}")
    was_copied = await Clipboard.write(([in_one_breath(game.today)] + verses).join("\n\n"))
    @label = if was_copied { "Copied" } else { "Couldn’t copy" }
    await sleep(2s)
    @label = "Copy"
  }

  <button on.click={copy_ballad()}><Icon name={icons.scroll_text}/>{@label}</button>
}
