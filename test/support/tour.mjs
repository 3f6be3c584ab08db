// Fills a board, and shows Ann each screen, form and dialog that has others' words or an amount.
// A new one belongs here too.
import { command, inPage, press, signInTab, visit, waitFor } from "./browser.mjs"
import { eventually, join, password, signIn } from "./server.mjs"

export const annAsAdmin = { ADMIN_EMAIL: "ann@example.com", ADMIN_PASSWORD: password }

// Each of `people` is a { name, words }, and types those words in every field. Each poster offers
// `reward`, and each tip names `price`.
export async function fillBoard(people, { reward, price }) {
  const ann = await signIn("ann")
  const post = (seeker, words, offered = reward) => seeker("posters/post", {
    details: { title: words, description: words, area: words, reward: offered },
  })
  const leadOf = words => ({ text: words, shop: words, price })
  const tip = async (member, id, lead, building_on = []) =>
    ({ number: await member("tips/add", { id, offered: 1, building_on, lead }), lead })
  const mark = (seeker, id, winner, thanks) =>
    seeker("finds/mark", { id, seen: { tip: winner, reward }, credited: [], thanks })

  const [open, found] = [await post(ann, "Lamp shade"), await post(ann, "Teapot")]
  const board = { open, found: [found], away: [] }
  let [lastOpen, lastFound] = [[], []]
  for (const [i, { name, words }] of people.entries()) {
    const member = await join(`member${i}`, name)
    await member("pay_to/update", { change: { was: "", now: words } })
    lastOpen = [await tip(member, open, leadOf(words), lastOpen)]
    lastFound = [await tip(member, found, leadOf(words), lastFound)]

    const [won, calledOff] = [await post(member, words), await post(member, words)]
    const [first, winner] = [await tip(ann, won, leadOf("A lead")), await tip(ann, won, leadOf("More"))]
    for (const [seen, note] of [[first, words], [winner, ""]]) {
      await member("tips/reply", { id: won, seen, change: { was: {}, now: { note } } })
    }
    await mark(member, won, winner, words)
    await tip(ann, calledOff, leadOf("A lead"))
    await member("posters/call_off", { id: calledOff })

    const away = await post(member, words, 1)
    await tip(ann, away, leadOf("A lead"))
    const was = { title: words, description: words, area: words, reward: 1 }
    await member("posters/update", { id: away, change: { was, now: { ...was, reward } } })
    board.found.push(won)
    board.away.push(away)
  }

  await mark(ann, found, lastFound[0], "Thanks")
  board.winner = (await tip(await join("latecomer"), open, leadOf("A fresh lead"))).number
  board.toTip = await post(await join("seeker"), "Kite")
  for (const [i, { words }] of people.entries()) {
    await tip(await signIn(`member${i}`), board.toTip, leadOf(words))
  }

  for (const { id, email } of await ann("people/list")) {
    if (email.startsWith("member")) await ann("people/set_disabled", { id, is_disabled: true })
  }

  return board
}

// A press may not count until the page's script has taken over.
export const pressFor = (button, shown) => eventually(async () => {
  if (await inPage(it => document.querySelector(it) !== null, shown)) return
  await press(button)
  throw new Error(`${button} didn't show ${shown}`)
})

async function pressKey(key, windowsVirtualKeyCode) {
  for (const type of ["rawKeyDown", "keyUp"]) {
    await command("Input.dispatchKeyEvent", { type, key, windowsVirtualKeyCode })
  }
}

// Calls `look` with the name of each thing, while it's showing.
export async function tour(board, look) {
  async function show(place, path, part) {
    await visit(path)
    await waitFor(part)
    await look(place)
  }

  async function chooseTip(place) {
    await inPage(() => document.querySelector(".tip-picker input").focus())
    await pressKey("ArrowDown", 40)
    await waitFor(".tip-option")
    await look(`the tips offered in ${place}`)
    await press(".tip-option")
    await pressKey("Tab", 9)
    await look(place)
  }

  await signInTab("ann")
  await show("the board", "/?section=helping", ".wall li")
  await show("news", "/news", ".news li")
  await show("top finders", "/finders", ".finder")
  await show("people", "/people", ".list li")
  for (const id of board.found) await show("a found poster", `/posters/${id}`, "#winning-trail")
  for (const id of board.away) await show("a waiting poster", `/posters/${id}`, ".alert")

  await show("her open poster", `/posters/${board.open}`, "#trail-map .shares")
  await pressFor(`[aria-label='Tip ${board.winner} worked']`, ".mark-dialog")
  await chooseTip("the mark's dialog")

  await show("an open poster", `/posters/${board.toTip}`, "#trail-map .shares")
  await pressFor(".tips .primary.end", ".tip-form")
  await chooseTip("a tip's form")

  await show("rewards", "/rewards", "#to-collect td")
  for (let row = 1; row <= board.away.length; row++) {
    await pressFor(`#to-collect tbody tr:nth-child(${row}) [aria-label^='I got it']`, "dialog[open]")
    await look("the question about a share")
    await pressKey("Escape", 27)
    await pressFor("h1", "body:not(:has(dialog[open]))")
  }
}
