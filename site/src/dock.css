.dock {
  display: grid;
  grid-template-columns: 1fr auto 1fr;
  gap: 0.9rem clamp(1rem, 4vw, 3rem);
  align-items: center;
  width: min(100%, 72rem);
  margin-inline: auto;
  padding: 0 1.25rem 1.1rem;
}

/* Two buttons share the room of one, so the picture keeps its size. */
.buttons { display: flex; gap: 0.6rem; width: 15rem }
.main-button { flex: 1; width: auto; padding-inline: 0; white-space: nowrap }
.start-again { flex: none; height: auto; padding-inline: 0.9rem; border-radius: 2rem; touch-action: manipulation }

/* Repeat has a place of its own for the whole race, so nothing moves as it comes and goes.
   On the left, it would take the second half of a double click on "Try this meadow again". */
.against-best { position: relative; padding-right: 4.75rem }
.against-best .main-button { font-size: 1.1rem }
.repeat { position: absolute; right: 0; height: 100%; padding: 0; touch-action: manipulation }
.repeat.used { background: var(--pale); color: var(--earth) }
.against-best .start-again { padding: 0 0.5rem }

.repeat, .against-best .start-again {
  width: 4.25rem;
  border-radius: 1rem;
  font-size: 0.8125rem;
  line-height: 1.15;
  white-space: normal;
  text-wrap: balance;
}

/* With this much room, the main button has its usual size and place. */
@media (min-width: 56rem) {
  .against-best { box-sizing: content-box; padding-left: 4.75rem }
  .against-best .main-button { font-size: 1.25rem }
}

.gauge p {
  display: flex;
  justify-content: space-between;
  margin: 0 0 0.35rem;
  color: var(--faded);
  font-size: 0.875rem;
  white-space: nowrap;
}

.gauge b { color: var(--cream); font-variant-numeric: tabular-nums }

.bar { position: relative; height: 0.5rem; border-radius: 0.25rem; background: #ffffff1a }
.bar > div { height: 100%; border-radius: inherit; background: #a8906f }
.water .bar { background: var(--water); overflow: hidden }
.water .bar > div { border-radius: 0 }
.water .bar.open { background: var(--gold) }
.bar > .grass-line { position: absolute; top: -0.25rem; width: 3px; height: 1rem; background: var(--moss) }

/* The rival's mark is a line across the bar, with its figure underneath. */
.water { position: relative }
.mark { position: absolute; top: 100%; translate: -50%; color: var(--pale); font-size: 0.6875rem; font-weight: 700; line-height: 1.1 }

.mark::before {
  content: "";
  position: absolute;
  inset: -0.65rem auto auto calc(50% - 1.5px);
  width: 3px;
  height: 0.65rem;
  background: var(--pale);
  outline: 1px solid var(--earth);
}

@media (max-width: 40rem) {
  .dock { grid-template-columns: 1fr 1fr; padding-inline: 0.75rem }
  .gauge p { font-size: 0.75rem }
  .buttons { order: 1; grid-column: 1 / -1; width: 100% }
}

@media (max-height: 30rem) {
  .dock { row-gap: 0.3rem; padding-bottom: 0.4rem }
  .main-button { height: 2.5rem }
  .gauge { align-self: start }
  .gauge p { margin-bottom: 0.15rem }
}
