.ending { display: grid; grid-template-columns: minmax(0, 1fr); gap: 1.25rem; padding-block: 1.5rem 3rem; animation: appear 0.8s }

hgroup { padding-inline: 1rem; outline: 0; text-align: center }
h1 { margin: 0; color: var(--gold); font: 600 clamp(1.9rem, 5vw, 2.9rem)/1.15 var(--font-heading) }
p { margin: 0.25rem 0 0; color: var(--faded) }
.verdict, .rival { display: inline-block; margin-inline: 0.5rem }
.verdict { color: var(--cream); font: 600 1.4rem/1.2 var(--font-heading) }
.rival { color: var(--pale) }

.choices { display: flex; flex-wrap: wrap; justify-content: center; gap: 0.6rem; padding-inline: 1rem }
.logbook { --background: var(--earth); width: min(100% - clamp(0.5rem, 10vw - 2rem, 2rem), 64rem); margin-inline: auto }
.best { margin: 0; text-align: center }

/* A phone on its side still has the whole height of the panorama under the words. */
@media (max-height: 30rem) {
  .ending { padding-top: 0.75rem }
}
