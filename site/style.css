@import "stet/look";

@palette { color: #e8b04c; gray: warm }

:root { --radius: 6px; --font-size: 14px; --font-heading: "Iowan Old Style", Palatino, Georgia, serif; }

body, main { margin: 0; background: #14110f; }
main { display: grid; grid-template: 100dvh / 18.5rem minmax(0, 1fr); }
canvas { grid-area: 1 / 2; width: 100%; height: 100%; cursor: crosshair; touch-action: none; }
.no-gpu { grid-area: 1 / 2; place-self: center; }

.aim { grid-area: 1 / 2; display: none; position: relative; overflow: hidden; pointer-events: none; }
canvas:focus-visible { outline-offset: -3px; }
canvas:focus-visible + .aim, canvas:focus + .aim.in-use { display: block; }
.aim span { position: absolute; width: 22px; height: 22px; translate: -50% -50%; border: 2px solid #fff3d6; border-radius: 50%; box-shadow: 0 0 0 2px #14110f, inset 0 0 0 1px #14110f; }
.aim p { position: absolute; inset: auto 0 1.5rem; width: fit-content; margin: 0 auto; padding: 0.3rem 0.7rem; border-radius: var(--radius); background: #14110fd9; }

aside { grid-area: 1 / 1; display: flex; flex-direction: column; gap: 0.4rem; padding-bottom: 0.6rem; overflow-y: auto; --inset: 1.25rem; }
aside > * { flex: none; margin: 0 var(--inset); }
.choices { flex: 1 1 0; display: flex; flex-direction: column; gap: 0.35rem; min-height: 3rem; margin: 0 0 0.2rem; padding: 0.6rem var(--inset) 0.5rem; border-bottom: 1px solid var(--border); overflow-y: auto; }
.choices > * { flex: none; margin: 0; }
h1 { font-size: 1.2rem; font-weight: 400; line-height: 1.1; color: #f6e3b8; }
.hint { min-height: 3em; font-size: 0.85rem; }

fieldset, .actions { display: flex; flex-flow: row wrap; gap: 0.3rem; padding: 0; border: 0; }
legend { margin-bottom: 0.15rem; padding: 0; font-size: 0.7rem; letter-spacing: 0.1em; text-transform: uppercase; color: var(--muted-foreground); }
aside button { flex: 1 1 30%; padding-inline: 0.3rem; }
aside button[aria-pressed="true"] { border-color: #e8b04c; color: #ffe2a6; background-color: #3a2c16; }

.grooves button { flex-basis: 22%; }
.grooves .polish { flex-basis: 47%; }

.actions { flex-wrap: nowrap; }
aside > .actions button { min-width: 0; gap: 0.2rem; padding-inline: 0; font-size: 0.8rem; }
.time { display: grid; grid-template: "name reading" "slider slider" / auto 1fr; align-items: center; column-gap: 0.5rem; }
.time input { grid-area: slider; width: 100%; margin: 0; }
.time span { grid-area: reading; min-width: 7.6em; font-size: 0.85rem; text-align: end; font-variant-numeric: tabular-nums; color: var(--muted-foreground); }

aside .swatch { flex-basis: 20%; border: 0; }
.swatch[aria-pressed="true"] { box-shadow: inset 0 0 0 2px #fff3d6, inset 0 0 0 4px #14110f; }
.indigo { background-image: linear-gradient(100deg, #1b2a8a, #1668d0, #3fd0e8); }
.madder { background-image: linear-gradient(100deg, #8c0f3f, #e3283c, #ff8a4c); }
.jade { background-image: linear-gradient(100deg, #07565e, #0b9c84, #8fdc6a); }
.violet { background-image: linear-gradient(100deg, #47209a, #a832c0, #ff7fb4); }

/* An ink's colors are all that its button has. A tick tells the one in use from the one with the focus. */
@media (forced-colors: active) {
  aside .swatch { forced-color-adjust: none; outline-color: Highlight; }
  aside .swatch[aria-pressed="true"] { box-shadow: inset 0 0 0 3px CanvasText, inset 0 0 0 6px Canvas; }
  aside .swatch[aria-pressed="true"]::after { content: "✓"; padding: 0 0.15em; line-height: 1; font-weight: 700; color: Canvas; background: CanvasText; }
}

dialog h2 { outline: none; }

.shelf button { flex: 0 1 23%; height: auto; padding: 0; border: 0; overflow: hidden; }
.shelf img { display: block; width: 100%; }

aside footer { display: flex; flex-flow: row wrap; align-items: baseline; justify-content: space-between; column-gap: 0.6rem; }
aside footer h2 { flex-basis: 100%; margin: 0; font: italic 1.1rem var(--font-heading); color: #f6e3b8; }
aside footer p { margin: 0; }
aside footer dl { flex-basis: 100%; display: grid; grid-auto-flow: column; grid-template: auto auto / repeat(3, 1fr); gap: 0 0.3rem; margin: 0.2rem 0 0; font-size: 0.85rem; }
aside footer dt { color: var(--muted-foreground); }
aside footer dd { margin: 0; font-variant-numeric: tabular-nums; }

/* On a phone the plate stays in view, and the choices scroll below it. */
@media (orientation: portrait) and (max-width: 52rem) {
  main { grid-template: 60dvh 40dvh / minmax(0, 1fr); }
  canvas, .no-gpu, .aim { grid-area: 1 / 1; }
  aside { grid-area: 2 / 1; gap: 0.2rem; padding-bottom: 0.4rem; --inset: 1rem; }
  aside footer h2 { flex: 1 1 0; overflow: hidden; white-space: nowrap; text-overflow: ellipsis; }
  .time { grid-template: "name slider reading" / auto 1fr auto; }

  /* The fade shows that there's more to scroll to. */
  .choices { padding-block: 0.3rem 1.2rem; mask-image: linear-gradient(to top, #0004, #000 1.5rem); }
  .hint { min-height: 0; }
}
