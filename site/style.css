@import "stet/look";
@palette { color: #58b4f0; gray: cool }

:root {
  --font-sans: "Iowan Old Style", "Palatino Linotype", Palatino, Georgia, serif;
  --font-heading: var(--font-sans);
  --font-size: 17px;
  --radius: 12px;
  --frost: #e6f2ff;
  --dim-frost: #b4c8e6;
  --night: rgb(6 12 30 / 0.78);
  --rim: rgb(170 205 255 / 0.25);
  --glaze: rgb(120 170 255 / 0.18);
}

html, body { margin: 0; height: 100%; overflow: hidden; background: #060c1e; }
main { color: var(--frost); user-select: none; -webkit-user-select: none; }
h1, h2, p { margin: 0; }
h1, h2 { font-weight: 400; letter-spacing: 0.01em; }

canvas { position: fixed; inset: 0; width: 100%; height: 100%; touch-action: none; cursor: crosshair; outline: none; }

/* The bars along the top and bottom let the pointer through to the lake, except on their controls. */
main > header, main > footer { position: fixed; left: 0; right: 0; padding: 0.8rem 1.2rem; pointer-events: none; }
main button, main .card { pointer-events: auto; }

main > header {
  top: 0;
  display: grid;
  grid-template-columns: minmax(max-content, 1fr) minmax(0, 24rem) minmax(max-content, 1fr);
  align-items: center;
  gap: 0.3rem 1.5rem;
  padding-bottom: 2.2rem;
  background: linear-gradient(var(--night), rgb(6 12 30 / 0.5) 55%, transparent);
}

main > header.welcome { display: block; text-align: center; }
.welcome h1 { font-size: clamp(1.7rem, min(6vw, 7vh), 4rem); letter-spacing: 0.05em; text-shadow: 0 0 22px #62ccffaa, 0 2px 3px #060c1e; }

hgroup p, .breath span { font-size: 0.72rem; letter-spacing: 0.22em; text-transform: uppercase; color: var(--dim-frost); }
hgroup h1 { font-size: 1.5rem; line-height: 1.1; white-space: nowrap; }

.breath p { display: flex; justify-content: space-between; align-items: baseline; }
.breath b { font-weight: 400; font-variant-numeric: tabular-nums lining-nums; }
.breath [role=meter] { position: relative; height: 8px; border-radius: 4px; background: var(--night); box-shadow: 0 0 0 1px var(--rim); }
.to-spend, .to-keep { position: absolute; inset: 0 auto 0 0; border-radius: inherit; }
.to-spend { background: #3d629e; }
.to-keep { background: linear-gradient(90deg, #a58cff, #62ccff, #dcfff6); box-shadow: 0 0 12px #62ccff88; transition: width 0.12s; }

main > header nav { grid-area: 1 / -2; display: flex; justify-content: end; gap: 0.1rem; }
nav button { color: var(--frost); }
/* If a second finger here began a pinch, the browser would cancel the one that holds a breath. */
nav .any-finger { touch-action: none; }
nav button[aria-pressed=true], button.ghost:hover { background: var(--glaze); }
dialog { border-color: var(--rim); background: #0b1532; }

main > footer { bottom: 0; display: flex; justify-content: center; }
.hints { display: grid; place-items: end center; }
.hint:not(.shown) { visibility: hidden; }
.hint { grid-area: 1 / 1; padding: 0.35rem 1.1rem; border-radius: 1.2rem; background: var(--night); font-style: italic; text-align: center; }

.stars { display: inline-flex; gap: 0.15em; color: #62759b; }
.stars .earned { color: #ffd27a; }
.stars .earned svg { fill: currentColor; }

.nights { display: grid; }
.nights button { justify-content: space-between; }

.no-gpu { position: fixed; inset: 0; display: grid; place-content: center; background: #060c1e; }

/* ## The header and the hints in small windows

   On an upright phone the winning card is placed by the header's height, so see below if you change
   that. */

@media (max-width: 760px) {
  main > header { gap: 0 0.8rem; padding-inline: 0.8rem; }
  hgroup h1 { font-size: 1.05rem; }
  nav button { flex: 0 1 auto; width: 2.1rem; min-width: 0; padding: 0; }
}

/* The lake is drawn below the buttons, so in a low window they leave it all the room they can. */
@media (max-height: 480px) {
  main > header:not(.welcome) { padding-top: 0.15rem; }
}

@media (max-width: 560px) {
  main > header { grid-template-columns: max-content minmax(0, 1fr); gap: 0; }
  main > footer { padding: 0.5rem; font-size: 0.9rem; }
  .breath { grid-area: 2 / 1 / 3 / 3; }
}

/* Seven buttons don't fit beside a long name here, so they change places with the breath bar. */
@media (max-width: 400px) {
  main > header { gap: 0.2rem 0.8rem; padding-top: 0.5rem; }
  main > header nav { grid-area: 2 / 1 / 3 / 3; justify-content: space-between; }
  .breath { grid-area: 1 / 2; }
}

/* ## The cards, which welcome the player and end a night */

main .card {
  display: flex;
  flex-wrap: wrap;
  align-items: center;
  justify-content: center;
  gap: 0.6rem 1rem;
  padding: 0.7rem 1.3rem;
  border: 1px solid var(--rim);
  background: var(--night);
  backdrop-filter: blur(6px);
}

.card h2 { font-size: 1.4rem; }
.card p { color: var(--dim-frost); }
.card button:not(.primary) { background: var(--glaze); }
.card .stars { font-size: 1.5rem; }
.no-stars { max-width: 8.5em; font-style: italic; text-align: center; }

/* In a large window the winning card is like the others. These are its rules for small ones. */
main > footer:has(.won) {
  /* In a low window it keeps to one low row, so that the frozen lake shows. It's as small on an
     upright phone. */
  @media (max-height: 480px), (max-width: 560px) and (orientation: portrait) {
    padding: 0.3rem;

    .won { gap: 0.3rem 0.6rem; padding: 0.25rem 0.7rem; font-size: 0.8rem; line-height: 1.2; }
    h2, .stars { font-size: 1.05rem; }
    button { padding-inline: 0.7rem; font-size: 0.9rem; }
  }

  /* An upright lake has the den at its foot, so the card goes under the buttons. They're lowest
     when they have a row of their own: 0.5rem of the header's padding, 2.2rem for the night's name,
     a gap of 0.2rem and their own 2rem come to 4.9rem. With the footer's 0.3rem of padding, the
     card begins at 5.1rem, just clear of them. */
  @media (max-width: 560px) and (orientation: portrait) {
    top: 4.8rem;
    bottom: auto;

    /* On a touch screen the buttons are 2.75rem high, and end at 5.65rem. It begins at 5.8rem. */
    @media (pointer: coarse) { top: 5.5rem; }
  }

  /* Where it takes two rows, these keep its buttons together. The words that stand in for the stars
     are wider than they are, so that card takes two rows sooner. */
  .won:has(.stars) { @media (max-width: 400px) { max-width: 16rem; } }
  .won:has(.no-stars) { @media (max-width: 480px) { max-width: 18rem; } }
}
