// The end of a day: what it came to, and the bard's ballad, a couplet at a time.
import browser
import icons { Icon }
import ./art/hues { hue_at }
import ./game
import ./ledger
import ./one_breath { OneBreath }
import ./order_list { OrderList }
import ./rules/ballad { Couplet, compose }
import ./rules/day { multiplier }
import ./rules/market { Market }
import ./rules/orders { rosettes }
import ./rules/records { next_star, score, stars }
import ./rules/sharing { heading }
import ./rules/utterance { in_one_breath }
import ./rules/wins { best_on }
import ./sound
import ./rating { Rosettes, Stars }
import ./unsaved { Unsaved }

const couplet_time = 2600ms

// Deeper digressions than this are set in no further, or there'd be no room for their words.
const deepest_indent = 6

// A couplet of more characters names 30 words or so, and takes smaller type in a small window.
const long_couplet_size = 360

pub view Recital() {
  live couplets = compose(game.day)
  var sung = 1

  task sing {
    run while @sung < @couplets.size

    loop {
      await sleep(couplet_time)
      @sung += 1
    }
  }

  task accompany {
    restart on @sung

    sound.play_lute(@sung - 1)
  }

  // The panel itself takes the focus, since a stray Space would press any button that had it. An
  // Enter that's repeating went down before the ballad came.
  <section
    class="recital"
    aria-label="The bard’s ballad"
    tabindex="-1"
    autofocus
    on.keydown.enter={if event.target_is_self and not event.repeat { game.play_again() }}
  >
    <Verdict/>
    <div class="verses">
      // This unseen twin of the couplet that's being sung holds room for it, and for the link.
      // recital.css says how that, and the two divs round the verses, keep the couplet in view.
      <div class="room">
        <Verse class="twin" couplet={@couplets[@sung - 1]}/>
        if @sung < @couplets.size { <br/> }
      </div>
      <div class="scroll" tabindex="0" role="log" aria-label="Verses">
        <div>
          <div>
            <OneBreath class="utterance" day={game.day}/>
            for at, couplet in @couplets[..@sung] key at {
              <Verse class="verse" couplet={couplet}/>
            }
            if @sung < @couplets.size {
              <button class="link" on.click={@sung = @couplets.size}>
                "Show the whole ballad"
              </button>
            }
          </div>
        </div>
      </div>
    </div>
    <footer>
      <button class="primary" on.click={game.play_again()}>"Play again"</button>
      <button on.click={game.go_home()}>"Quests"</button>
      <CopyButton couplets={@couplets}/>
      <Unsaved place={:ballad}/>
    </footer>
  </section>
}

view Verdict() {
  live day = game.day
  live eggs = @day.eggs.with_noun("egg", "eggs")

  <header>
    if @day.is_won() {
      <h1>
        "The {@day.quest.foe} is vanquished "
        if @day.market is none {
          <Stars count={stars(@day.quest, score(@day))}/>
        } else {
          <Rosettes count={rosettes(@day).size}/>
        }
      </h1>
    } else {
      <h1>"The sun set first"</h1>
    }
    <ul class="tally">
      <li class="basket">
        <Icon name={icons.egg}/>
        if @day.is_won() or @day.eggs == 0 { {@eggs} } else { "{@eggs} lost to the fox" }
      </li>
      <li>"{@day.caught_words().size.with_noun("hen", "hens")} caught"</li>
      if @day.deepest_catch() is some(depth) { <li>"Deepest catch ×{multiplier(depth)}"</li> }
    </ul>
    if @day.market is some(market) {
      <div class="market"><OrderList day={@day} is_airy={true}/></div>
      <p class="standing">"Market Day {market.date}. {market_standing(market)}"</p>
    } else {
      <p class="standing">{standing()}</p>
    }
  </header>
}

fn standing() -> Text {
  if not game.day.is_won() { return "Eggs only count once the heroic word is finished." }
  quest = game.day.quest
  best = max(ledger.records.best(quest), score(game.day))
  record = if game.is_new_best { "A new best!" } else { "Your best is {best}." }
  goal = next_star(quest, best) else return record
  "{record} The next star takes {goal} eggs."
}

fn market_standing(market: Market) -> Text {
  if game.is_practicing { return "Practice, so nothing is saved." }
  if not game.day.is_won() { return "Only a win earns rosettes." }
  if game.is_new_best { return "A new best!" }
  best = best_on(ledger.wins, market.date) else return ""
  "Best: {best.rosettes} of 3 rosettes, {best.eggs} eggs."
}

view Verse(couplet: Couplet, ...p) {
  <p
    ...
    class.long={(couplet.first + couplet.second).char_count() > long_couplet_size}
    style.margin-inline-start="{min(couplet.depth, deepest_indent) * 2}%"
    style.border-color={hue_at(couplet.depth).color}
  >
    <span>"{couplet.first} "</span>
    <span>{couplet.second}</span>
  </p>
}

view CopyButton(couplets: [Couplet]) {
  var label = "Copy"

  action copy_ballad() {
    restart if running

    verses = couplets.map(couplet => "{couplet.first}\n{couplet.second}")
    var parts = [in_one_breath(game.day)] + verses
    if game.day.market is some(market) {
      page = window.location.origin + window.location.pathname
      parts.insert(0, heading(game.day, market, game.is_practicing, page))
    }

    was_copied = await Clipboard.write(parts.join("\n\n"))
    @label = if was_copied { "Copied" } else { "Couldn’t copy" }
    await sleep(2s)
    @label = "Copy"
  }

  <button on.click={copy_ballad()}><Icon name={icons.scroll_text}/>{@label}</button>
}
