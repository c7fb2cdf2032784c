@import "stet/look";

@palette { color: #ffd479; gray: warm }

:root {
  --font-heading: "Iowan Old Style", "Palatino Linotype", Palatino, Georgia, serif;
  --radius: 12px;
  --earth: #100d12;
  --cream: #f7eedb;
  --faded: #b9b2ae;
  --gold: #ffd479;
  --water: #7fd4ff;
  --silver: #d8efff;
  --moss: #86e8a0;
  --pale: #e4dcff;
}

html, body, main { background: var(--earth); color: var(--cream) }

.play { display: grid; grid-template: minmax(0, 1fr) auto / minmax(0, 1fr); height: 100dvh; user-select: none }
.window { position: relative; overflow: hidden }
.stage { position: absolute; width: 100%; height: 100%; cursor: pointer; touch-action: manipulation }

/* A press on the words goes through to the picture under them. */
.overlay {
  position: absolute;
  inset: 0;
  display: flex;
  flex-direction: column;
  align-items: center;
  padding: clamp(0.4rem, 2dvh, 1rem) clamp(0.75rem, 2vw, 1.5rem);
  pointer-events: none;
}

.main-button {
  width: 15rem;
  height: 3.25rem;
  border: 0;
  border-radius: 2rem;
  background: var(--gold);
  box-shadow: 0 0 2rem #ffd47933;
  color: #2a1c0c;
  font: 600 1.25rem var(--font-heading);
  opacity: 1;
  pointer-events: auto;
  touch-action: manipulation;
}

.main-button[aria-disabled="true"] { background: #ffffff12; box-shadow: none; color: var(--faded) }

.advice { margin: 0; font: italic 1.2rem/1.3 var(--font-heading); text-align: center; text-wrap: balance }

/* On a wide screen, these fit between the two ends of the top bar. */
@media (min-width: 68rem) {
  .advice, .dawn { margin-top: -2.6rem }
}

@keyframes appear { from { opacity: 0 } }
