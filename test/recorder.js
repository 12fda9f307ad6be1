// sound.py runs this ahead of the page. It presses the page's buttons, and gives back the sound
// that they made and the colors that they wove. All of Web Audio is real, except that it renders
// into a buffer, on a clock that's set here. So a slow machine records the same sound.
async ({ presses, gap, rate }) => {
  const drawn = () => new Promise((resolve) => setTimeout(resolve, 20))
  const all = (selector) => [...document.querySelectorAll(selector)]

  const press = (name) => {
    const button = document.querySelector(`[aria-label="${name}"]`)?.closest("button")
      ?? all("button").find((button) => button.textContent.trim() === name)
    if (!button) throw new Error(`there's no button called ${name}`)
    button.click()
  }

  let context, now = 0

  // A phone call suspends the sound, and stops its clock. Requests to resume wait for its end.
  let state = "running", call = Promise.resolve(), hangUp
  const happenings = {
    "A call starts": () => {
      state = "suspended"
      call = new Promise((resolve) => hangUp = resolve)
    },
    "The call ends": () => hangUp(),
  }

  window.AudioContext = class extends OfflineAudioContext {
    constructor() {
      super(1, Math.round((presses.length + 1) * gap * rate), rate)
      context = this
    }
    get currentTime() { return now }
    get state() { return state }
    resume() { return call.then(() => { state = "running" }) }
  }

  while (!document.querySelector(".belt")) await drawn()
  await drawn()
  const colors = []
  for (const name of presses) {
    if (name in happenings) happenings[name]()
    else if (name) press(name)
    await drawn()
    colors.push(all(".belt .newest .stitches path").map((path) => path.getAttribute("fill")))
    if (state === "running") now += gap
  }

  if (!context) throw new Error("the page made no sound")
  const rendered = await context.startRendering()
  const basket = all(".basket button")
    .map((yarn) => [yarn.style.backgroundColor, yarn.textContent])
  return { colors, basket, samples: [...rendered.getChannelData(0).slice(0, (now + gap) * rate)] }
}
