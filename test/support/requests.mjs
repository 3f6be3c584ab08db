// The requests that scripts make to set up a board. Each is sent by a member, as `join` and `signIn`
// return one. Unless a script says otherwise, a poster offers $10.

// Returns the poster's id.
export const post = (seeker, details = {}) =>
  seeker("posters/post", { details: { title: "Lamp shade", reward: 10, ...details } })

export const editPoster = (seeker, id, was, changes) =>
  seeker("posters/update", { id, change: { was, now: { ...was, ...changes } } })

// Returns the tip as a screen would send it back, to build on it, reply to it, credit it or mark it.
export async function addTip(member, id, { lead = { text: "A lead" }, on = [], offered = 10 } = {}) {
  return { number: await member("tips/add", { id, offered, building_on: on, lead }), lead }
}

export const mark = (seeker, id, { number, lead }, { reward = 10, credited = [], thanks = "" } = {}) =>
  seeker("finds/mark", { id, seen: { tip: { number, lead }, reward }, credited, thanks })
