// Journeys in meadow 8 as the browser keeps them, which is quicker than playing them.
const settled = drops => ({ stalk_water: drops, is_open: true, clock: 40_000 })

const kept = (past, tonight, more) => ({ past: past.map(settled), tonight, is_on_ending: false, ...more })

export const rising = (past, drops, more) =>
  kept(past, { stalk_water: drops, is_open: false, clock: 1_500 + 130 * drops }, more)

export const atDawn = (stalks, more) => kept(stalks.slice(0, -1), settled(stalks.at(-1)), more)

export const onEnding = (stalks, more) => atDawn(stalks, { is_on_ending: true, ...more })

// Leaves the game for another page of the site, and saves these values there.
export async function leaveAndStore(tab, values) {
  await tab.visit("/elsewhere")
  await tab.run(entries => {
    for (const [key, value] of entries) {
      if (value === null) localStorage.removeItem(key)
      else localStorage.setItem(key, JSON.stringify(value))
    }
  }, Object.entries(values))
}

// Opens the game with only this journey kept, or with none if it's null.
export async function comeBackTo(tab, journey, address = "/?meadow=8") {
  await leaveAndStore(tab, { "journey-8": journey, bests: null, muted: null })
  await tab.visit(address)
}
