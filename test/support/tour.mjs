// Fills a board, and shows Ann each screen, form and dialog that has others' words or an amount.
// A new one belongs here too.
import { command, inPage, press, pressFor, signInTab, visit, waitFor } from "./browser.mjs"
import { addTip, editPoster, mark, post } from "./requests.mjs"
import { join, signIn } from "./server.mjs"

const detailsOf = (words, reward) => ({ title: words, description: words, area: words, reward })

// Each of `people` is a { name, words }, and types those words in every field. Each poster offers
// `reward`, and each tip names `price`.
export async function fillBoard(people, { reward, price }) {
  const ann = await signIn("ann")
  const leadOf = words => ({ text: words, shop: words, price })

  const open = await post(ann, detailsOf("Lamp shade", reward))
  const found = await post(ann, detailsOf("Teapot", reward))
  const board = { open, found: [found], away: [] }
  let [lastOpen, lastFound] = [[], []]
  for (const [i, { name, words }] of people.entries()) {
    const [member, details, lead] = [await join(`member${i}`, name), detailsOf(words, reward), leadOf(words)]
    await member("pay_to/update", { change: { was: "", now: words } })
    lastOpen = [await addTip(member, open, { lead, on: lastOpen })]
    lastFound = [await addTip(member, found, { lead, on: lastFound })]

    const [won, calledOff] = [await post(member, details), await post(member, details)]
    const first = await addTip(ann, won, { lead: leadOf("A lead") })
    const winner = await addTip(ann, won, { lead: leadOf("More") })
    for (const [seen, note] of [[first, words], [winner, ""]]) {
      await member("tips/reply", { id: won, seen, change: { was: {}, now: { note } } })
    }
    await mark(member, won, winner, { reward, thanks: words })
    await addTip(ann, calledOff, { lead: leadOf("A lead") })
    await member("posters/call_off", { id: calledOff })

    const away = await post(member, detailsOf(words, 1))
    await addTip(ann, away, { lead: leadOf("A lead"), offered: 1 })
    await editPoster(member, away, detailsOf(words, 1), { reward })
    board.found.push(won)
    board.away.push(away)
  }

  await mark(ann, found, lastFound[0], { reward, thanks: "Thanks" })
  board.winner = (await addTip(await join("latecomer"), open, { lead: leadOf("A fresh lead") })).number
  board.toTip = await post(await join("seeker"), detailsOf("Kite", reward))
  for (const [i, { words }] of people.entries()) {
    await addTip(await signIn(`member${i}`), board.toTip, { lead: leadOf(words) })
  }

  for (const { id, email } of await ann("people/list")) {
    if (email.startsWith("member")) await ann("people/set_disabled", { id, is_disabled: true })
  }

  return board
}

async function pressKey(key, windowsVirtualKeyCode) {
  for (const type of ["rawKeyDown", "keyUp"]) {
    await command("Input.dispatchKeyEvent", { type, key, windowsVirtualKeyCode })
  }
}

// Calls `look` with the name of each thing, while it's showing.
export async function tour(board, look) {
  async function show(place, path, part) {
    await visit(path)
    await waitFor(part)
    await look(place)
  }

  async function chooseTip(place) {
    await inPage(() => document.querySelector(".tip-picker input").focus())
    await pressKey("ArrowDown", 40)
    await waitFor(".tip-option")
    await look(`the tips offered in ${place}`)
    await press(".tip-option")
    await pressKey("Tab", 9)
    await look(place)
  }

  await signInTab("ann")
  await show("the board", "/?section=helping", ".wall li")
  await show("news", "/news", ".news li")
  await show("top finders", "/finders", ".finder")
  await show("people", "/people", ".list li")
  for (const id of board.found) await show("a found poster", `/posters/${id}`, "#winning-trail")
  for (const id of board.away) await show("a waiting poster", `/posters/${id}`, ".alert")

  await show("her open poster", `/posters/${board.open}`, "#trail-map .shares")
  await pressFor(`[aria-label='Tip ${board.winner} worked']`, ".mark-dialog")
  await chooseTip("the mark's dialog")

  await show("an open poster", `/posters/${board.toTip}`, "#trail-map .shares")
  await pressFor(".tips .primary.end", ".tip-form")
  await chooseTip("a tip's form")

  await show("rewards", "/rewards", "#to-collect td")
  for (let row = 1; row <= board.away.length; row++) {
    await pressFor(`#to-collect tbody tr:nth-child(${row}) [aria-label^='I got it']`, "dialog[open]")
    await look("the question about a share")
    await pressKey("Escape", 27)
    await pressFor("h1", "body:not(:has(dialog[open]))")
  }
}
