.dawn {
  display: flex;
  gap: 0.6rem 2rem;
  padding: 0.9rem 1.25rem;
  border: 1px solid #ffffff1f;
  border-radius: 1rem;
  background: #171334ee;
  animation: appear 0.6s;
}

[role="status"] { display: grid; grid-template-columns: 1fr auto; align-content: start; align-items: baseline; column-gap: 0.6rem }
h2, dl { grid-column: 1 / -1 }

h2 { margin: 0; font: 600 1.35rem/1.2 var(--font-heading); color: var(--gold) }
.landed { margin: 0.15rem 0 0.6rem; font-size: 0.875rem }
.lead { margin: 0; color: var(--pale); font-size: 0.875rem; font-weight: 700; white-space: nowrap }

dl { display: flex; justify-content: space-between; gap: 1.1rem; margin: 0; white-space: nowrap }
dl > div { display: flex; flex-direction: column-reverse; padding-left: 0.5rem; border-left: 3px solid }
dt { margin: 0; color: var(--faded); font-size: 0.75rem; font-weight: 400 }
dd { margin: 0; color: var(--cream); font-size: 1.15rem; font-weight: 700; line-height: 1.2 }

.damp { color: var(--moss) }
.dry { color: #a8855c }
.stone { color: #a4a9b8 }
.pond { color: #5d93d6 }

@media (max-width: 44rem) {
  .dawn { flex-direction: column; gap: 0.35rem; width: min(100%, 24rem); padding: 0.55rem 0.9rem }
  h2 { font-size: 1.15rem }
  dl { gap: 0.4rem }
}

/* A phone on its side has little sky, so the report shrinks and moves up beside the distance. */
@media (max-height: 30rem) and (min-width: 38rem) {
  .dawn { flex-direction: column; gap: 0.1rem; width: auto; margin: -3rem 0 0 5rem; padding: 0.4rem 0.8rem }
  h2 { grid-column: 1; font-size: 1.05rem }
  .landed { display: none }
  dl { gap: 0.6rem; margin-top: 0.2rem }
  dl > div { flex-direction: row; align-items: baseline; gap: 0.3rem }
  dd { font-size: 0.875rem }
}
