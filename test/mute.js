// Plays the game in a frame, and records what it sends to the speakers. mute.py runs this.

const sampleRate = 12800
const tickMs = 50
const longestSeconds = 80

const settle = () => new Promise(resolve => setTimeout(resolve))

// The page's clock and its sound move on together, and only in `wait`, so every run is the same.
class Game {
  ms = 0
  timers = new Map()
  lastTimer = 0
  audio = new OfflineAudioContext(1, longestSeconds * sampleRate, sampleRate)

  static async open(address = "/") {
    const game = new Game()
    const isHeld = game.audio.suspend(0)
    game.rendering = game.audio.startRendering()
    await isHeld

    const frame = document.createElement("iframe")
    frame.rig = page => game.rig(page)
    frame.src = address
    document.body.append(frame)
    while (!game.page || !game.find(".mute")) await settle()
    return game
  }

  rig(page) {
    this.page = page
    const audio = this.audio
    page.AudioContext = function () { return audio }
    page.performance.now = () => this.ms
    page.setTimeout = (run, ms = 0) => {
      this.timers.set(++this.lastTimer, { run, due: this.ms + ms })
      return this.lastTimer
    }
    page.requestAnimationFrame = run => page.setTimeout(() => run(this.ms), 250)
    page.clearTimeout = page.cancelAnimationFrame = timer => this.timers.delete(timer)
  }

  find(selector) { return this.page.document.querySelector(selector) }

  word() { return this.find(".word").textContent }

  async click(selector) {
    this.find(selector).click()
    await settle()
  }

  async type(keys) {
    for (const key of keys) {
      const press = new this.page.KeyboardEvent("keydown", { key, bubbles: true, cancelable: true })
      this.find("main").dispatchEvent(press)
      await settle()
    }
  }

  async wait(ms) {
    for (const end = this.ms + ms; this.ms < end; ) {
      this.ms += tickMs
      await Promise.all([this.audio.suspend(this.ms / 1000), this.audio.resume()])
      for (const [timer, { run, due }] of [...this.timers]) {
        if (due <= this.ms && this.timers.delete(timer)) run()
      }

      await settle()
    }
  }

  // Ends the recording, and returns a function that gives its peak between two times.
  async finish() {
    await this.audio.resume()
    const samples = (await this.rendering).getChannelData(0)
    return (fromMs, toMs = Infinity) => samples
      .subarray(fromMs * sampleRate / 1000, toMs * sampleRate / 1000)
      .reduce((peak, sample) => Math.max(peak, Math.abs(sample)), 0)
  }
}

const report = []

async function test(title, play, address) {
  localStorage.clear()
  try {
    await play(await Game.open(address))
    report.push(`ok: ${title}`)
  } catch (error) {
    report.push(`failed: ${title}: ${error.message}`)
  }

  document.body.replaceChildren()
}

function expect(holds, what) {
  if (!holds) throw new Error(`expected ${what}`)
}

async function chooseQuest(game) {
  await game.click("nav button")
}

async function begin(game) {
  await chooseQuest(game)
  await game.wait(3000)
}

async function typeLetter(game) {
  await begin(game)
  await game.type(game.word()[0])
}

async function stumble(game) {
  await begin(game)
  await game.type("z")
}

// The waits in these let the earlier sounds die away.
async function chase(game) {
  await begin(game)
  await chaseNext(game)
}

async function chaseNext(game) {
  for (const letter of game.word()) {
    if (!game.find(".in-reach")) await game.type(letter)
  }

  await game.wait(500)
  await game.type(" ")
}

async function catchHen(game) {
  await chase(game)
  await game.wait(500)
  await game.type(game.word())
}

async function askBard(game) {
  await catchHen(game)
  await game.wait(500)
  await game.type("?")
}

async function win(game) {
  await begin(game)
  await game.type(game.word())
}

async function lose(game) {
  await typeLetter(game)
  while (game.find(".coach")) await game.wait(tickMs)
}

async function reachBallad(game) {
  await win(game)
  await game.wait(3000)
  expect(game.find(".verse"), "the first couplet")
}

await test("Mute cuts off the lute's phrase, and the next one plays whole", async game => {
  await reachBallad(game)
  const start = game.ms
  await game.wait(400)
  await game.click(".mute")
  await game.wait(400)
  await game.click(".mute")
  await game.wait(2000)

  const peak = await game.finish()
  expect(peak(start, start + 400) > 0.05, "the phrase to begin")
  expect(peak(start + 500, start + 800) === 0, "silence while muted")
  expect(peak(start + 800, start + 2590) === 0, "the rest of the phrase to stay silent")
  for (let note = 0; note < 6; note++) {
    const at = start + 2600 + 300 * note
    expect(peak(at - 60, at - 10) < 0.1 && peak(at, at + 50) > 0.1, `note ${note + 1} of the next`)
  }
})

// Each of these ends just as one of the game's sounds begins.
const noises = [chooseQuest, typeLetter, stumble, chase, catchHen, askBard, win, lose, reachBallad]

for (const makeNoise of noises) {
  for (const mutedMs of [0, 8000]) {
    await test(`muting for ${mutedMs} ms ends the sound of ${makeNoise.name}`, async game => {
      await makeNoise(game)
      await game.wait(tickMs)
      const mutedAt = game.ms
      await game.click(".mute")
      await game.type("z")
      await game.wait(mutedMs)
      await game.click(".mute")

      const peak = await game.finish()
      expect(peak(mutedAt - tickMs, mutedAt) > 0.01, "a sound")
      expect(peak(mutedAt + tickMs) === 0, "silence from then on")
    })
  }
}

await test("muting in another tab silences this one", async game => {
  await reachBallad(game)
  await game.wait(400)
  await (await Game.open()).click(".mute")
  while (game.find(".mute").ariaPressed !== "true") await settle()

  const peak = await game.finish()
  expect(peak(game.ms - 100, game.ms) > 0.05, "the lute")
  expect(peak(game.ms + 100) === 0, "silence from then on")
})

// This date's first order is for a hen at ×4. A catch's own notes are over in half a second.
for (const multiplier of [3, 4]) {
  await test(`a catch at ×${multiplier} rings the bell only if it fills an order`, async game => {
    await game.click(".stall")
    for (let depth = 1; depth < multiplier; depth++) {
      await game.wait(3000)
      await chaseNext(game)
    }

    await game.type(game.word())
    const caughtAt = game.ms
    await game.wait(800)
    await game.click(".mute")

    const peak = await game.finish()
    expect(peak(caughtAt + 600, caughtAt + 800) > 0.05 === (multiplier === 4), "the bell at ×4 alone")
    expect(peak(caughtAt + 800 + tickMs) === 0, "Mute to end it")
  }, "/?market=2027-07-01")
}

document.body.append(Object.assign(document.createElement("pre"), {
  id: "report",
  textContent: report.join("\n"),
}))
