.cover {
  display: grid;
  justify-items: center;
  gap: clamp(0.4rem, 2dvh, 1rem);
  margin-top: 5dvh;
  text-align: center;
}

h1 { margin: 0; font: 500 clamp(2.2rem, min(6vw, 10dvh), 4.5rem)/1.05 var(--font-heading); text-wrap: balance }
p { max-width: 36rem; margin: 0 0 1dvh; font: clamp(1rem, 2.6dvh, 1.25rem)/1.4 var(--font-heading); text-wrap: balance }

/* These lie on the brightest part of the sky. */
.race { padding: 0.4rem 1rem; border-radius: 1rem; background: #171334cc }
.rival { margin: 0; color: var(--pale); font-weight: 600 }
.notice { margin: 0; color: var(--gold); font-size: 0.9375rem }
