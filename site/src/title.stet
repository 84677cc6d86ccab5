// The first screen: how to play, and the quests to choose from.
import ./art/hues { hue_at }
import ./calendar
import ./game
import ./ledger
import ./menu
import ./rules/quests { Quest }
import ./rules/records { stars }
import ./rules/wins { best_on, streak }
import ./rating { Rosettes, Stars }
import ./unsaved { Unsaved }

pub view Title() {
  <div class="title">
    <h1><small>"But First,"</small>" the Chickens"</h1>
    <div class="how">
      <p class="example">
        for at, (text, depth) in example key at {
          <span style.color={hue_at(depth).color}>{text}</span>
        }
      </p>
      <ol>
        <li>"Type one heroic word before sunset."</li>
        <li>"Just typed a hen’s first letter? "<kbd>"Space"</kbd>" chases her word instead."</li>
        <li>"Hens interrupt hens. The deeper you go, the more eggs you earn."</li>
        <li>"Then finish every word you dropped, latest first, "<em>"from memory"</em>"."</li>
      </ol>
    </div>
  </div>
}

const example: List<(Text, Int)> = [
  ("mag", 0), ("(goos", 1), ("(scone)", 2), ("e)", 1), ("nificent!", 0),
]

table blurb(quest: Quest) -> Str {
  :troll  => "Short words, unhurried hens"
  :wizard => "Longer words, brisker hens"
  :dragon => "Mist hides what you’ve typed"
}

// A choice that's already shown may have lost the focus, and with it Enter.
fn choose_quest(quest: Quest) {
  menu.choose(:quest(quest))
  Window.focus("quest-{quest.name}")
}

fn choose_market() {
  menu.choose(:market)
  Window.focus("market")
}

pub view QuestMenu() {
  <nav aria-label="Quests">
    <Unsaved place={:title}/>
    for quest in Quest.all {
      is_chosen = menu.choice == :quest(quest)
      <button
        id="quest-{quest.name}"
        aria-label="Face the {quest.foe}"
        aria-describedby="about-{quest.name}"
        class.chosen={is_chosen}
        autofocus={is_chosen}
        on.focus={menu.choose(:quest(quest))}
        on.pointermove={choose_quest(quest)}
        on.click={game.begin_quest(quest)}
      >
        <strong>"Face the {quest.foe}"</strong>
        <span id="about-{quest.name}">
          <small>{blurb(quest)}</small>
          <Best quest={quest}/>
        </span>
      </button>
    }
    <MarketChoice/>
  </nav>
}

view MarketChoice() {
  live market = calendar.offered
  live is_chosen = menu.choice == :market
  live is_practice = @market.date != calendar.local_date
  live best = best_on(ledger.wins, @market.date)
  live days = streak(ledger.wins, calendar.local_date)

  // One long sleep would miss a midnight that came while the device slept.
  task follow_the_date {
    loop {
      calendar.refresh()
      await sleep(1s)
    }
  }

  fn choose_today() {
    calendar.drop_link()
    choose_market()
  }

  <div class="market">
    <button
      id="market"
      class="stall"
      aria-label="Market Day"
      aria-describedby="about-market"
      class.chosen={@is_chosen}
      autofocus={@is_chosen}
      on.focus={menu.choose(:market)}
      on.pointermove={choose_market()}
      on.click={game.begin_offered_market()}
    >
      <strong>
        "Market Day" if @is_practice { <small class="practice">" (Practice)"</small> }
      </strong>
      <span id="about-market">
        <small class="date">"{@market.date}, the {@market.quest().foe}"</small>
        <small class="standing">
          <Rosettes count={@best?.rosettes else 0}/>
          <span class="result">
            if @best is some(best) { "Best: {best.eggs} eggs" } else { "Not yet won" }
          </span>
          <span class="streak">"Streak: {@days}"</span>
        </small>
      </span>
    </button>
    if @is_practice {
      <button class="today" on.click={choose_today()}>"Today’s market"</button>
    }
    if calendar.link == :unreadable {
      <p class="notice" role="alert">"That link has no market. This is today’s."</p>
    }
  </div>
}

view Best(quest: Quest) {
  live eggs = ledger.records.best(quest)

  <small class="best">
    <Stars count={stars(quest, @eggs)}/>
    if @eggs > 0 { "Best: {@eggs} eggs" } else { "Not yet won" }
  </small>
}
