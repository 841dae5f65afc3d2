@import "stet/look";

@palette { color: #7fe3d4; gray: cool }

:root {
  --radius: 10px;
  --font-heading: "Iowan Old Style", "Palatino Linotype", Palatino, Georgia, serif;
  --night: #0c1029;
  --line: rgb(255 255 255 / 0.13);
  --secondary: light-dark(#eef0f8, #262c52);
  --popover: light-dark(white, #161b3a);
}

body { background: var(--night) }

/* The panels float over the scene, on either side of the dress. */
main { position: relative; height: 100dvh }
#scene { display: block; width: 100%; height: 100%; cursor: crosshair; touch-action: none }
#scene:focus-visible { outline-offset: -3px }
#scene.wet { cursor: default; touch-action: auto }

.panel {
  position: absolute;
  top: 1rem;
  width: 18rem;
  max-height: calc(100% - 2rem);
  overflow-y: auto;
  display: grid;
  gap: 1.25rem;
  padding: 1.15rem;
  border: 1px solid var(--line);
  border-radius: 16px;
  background: rgb(12 16 41 / 0.84);
}

.panel.sewing { left: 1rem }
.panel.lake { right: 1rem }
.panel section { display: grid; gap: 0.7rem }

h1 { font-size: 1.5rem; font-style: italic; font-weight: 500; line-height: 1.15 }
hgroup p, .hint { margin: 0; color: var(--muted-foreground); font-size: 0.85rem; line-height: 1.4 }
hgroup p { margin-top: 0.4rem }
.hint { min-height: 2lh }

h2 {
  margin: 0;
  color: var(--muted-foreground);
  font: 600 0.72rem var(--font-sans);
  letter-spacing: 0.14em;
  text-transform: uppercase;
}

.spread { display: flex; align-items: center; justify-content: space-between }
button.primary { min-height: 2.9rem; font-size: 1rem }

.pairs { display: grid; grid-template-columns: 1fr 1fr; gap: 0.4rem }
.history { display: flex; margin-block: -0.5rem }

.tools { display: grid; grid-template-columns: repeat(5, 1fr); gap: 0.2rem }
.tools button { flex-direction: column; gap: 0.25rem; height: auto; padding: 0.6rem 0.1rem; font-size: 0.72rem }
.tools svg { width: 1.3rem; height: 1.3rem; color: var(--tool) }
.tools [aria-pressed="true"] { border-color: var(--tool); background: color-mix(in srgb, var(--tool) 20%, transparent) }
.tool-thread, .tool-drape { --tool: #ff8fa8 }
.tool-drape svg { rotate: -135deg }
.tool-wax { --tool: #ffc445 }
.tool-snip { --tool: #c9d4ee }
.tool-sponge { --tool: #7fe3d4 }

.winch { display: grid; gap: 0.7rem }
.outlook { min-height: 3lh; margin: 0; font-size: 0.9rem; line-height: 1.4; align-content: center }
.outlook.at-risk { color: #ffb088 }

.outlook.near-limit {
  padding-inline: 0.6rem;
  border: 1px solid;
  border-radius: var(--radius);
  background: rgb(250 240 110 / 0.12);
  color: #faf06e;
  font-weight: 600;
}

/* The count of specks */
.dissolved { --swatch: #35b3b8 }
.attached { --swatch: #f4f9ff }
.fallen { --swatch: #ff9257 }

.shares { display: flex; height: 0.6rem; overflow: hidden; border-radius: 3px }
.shares span { background: var(--swatch) }

.ledger { display: grid; grid-template-columns: 1fr; gap: 0.3rem; margin: 0 }
.ledger div { display: flex; align-items: center; gap: 0.55rem }
.ledger div:not(.total)::before { content: ""; width: 0.6rem; height: 0.6rem; background: var(--swatch) }
.ledger dd { margin: 0 0 0 auto; font-variant-numeric: tabular-nums }
.ledger .total { padding-top: 0.4rem; border-top: 1px solid var(--line); font-weight: 600 }

/* The help dialog */
.help[open] { display: grid; gap: 0.8rem; width: 38rem }
.help > * { margin: 0 }
.help h2 { outline: none }
.help p { color: var(--muted-foreground) }
.help strong { color: var(--foreground) }
.help .shortcuts { display: grid; grid-template-columns: repeat(auto-fit, minmax(13rem, 1fr)); gap: 0 2rem }

/* The wardrobe */
:root:has(.wardrobe) { overflow: hidden }

.wardrobe[open] {
  width: 72rem;
  max-width: calc(100vw - 2rem);
  padding: 0;
  overflow-y: auto;
  scroll-padding: 5rem 0 1rem;
}

.wardrobe > header {
  position: sticky;
  z-index: 1;
  top: 0;
  display: flex;
  align-items: center;
  gap: 0.5rem;
  margin: 0;
  padding: 0.8rem 1.25rem;
  border-bottom: 1px solid var(--line);
  background: var(--popover);
}

.wardrobe > header h2 { margin-right: auto; outline: none }
.wardrobe > p { margin: 1.25rem }

.rail {
  display: grid;
  grid-template-columns: repeat(auto-fill, minmax(min(15.5rem, 100%), 1fr));
  gap: 1.25rem;
  margin: 0;
  padding: 1.25rem;
  list-style: none;
}

.kept {
  display: flex;
  flex-direction: column;
  gap: 0.7rem;
  margin: 0;
  padding: 0.7rem;
  border: 1px solid var(--line);
  border-radius: 14px;
  background: var(--night);
}

.kept:focus-within { border-color: var(--ring) }

.likeness {
  display: grid;
  place-items: center;
  width: 100%;
  height: auto;
  aspect-ratio: 4 / 5;
  border-radius: 8px;
  background: linear-gradient(#121738, #2b285b 60%, #5c3b70);
}

.likeness svg { width: 3rem; height: 3rem; color: var(--muted-foreground) }
.kept h3 { margin: 0; overflow: hidden; font: 500 1.15rem / 1.3 var(--font-heading); overflow-wrap: anywhere }
.kept hgroup p { margin-top: 0.1rem }
.choices { display: flex; flex-wrap: wrap; row-gap: 0.3rem; margin-top: auto }
.choices .hang { width: 100% }
.choices .ghost { flex: auto; padding-inline: 0.3rem; font-size: 0.8rem }

/* Its questions */
:is(.wardrobe, .naming, .confirm) h2 {
  color: var(--foreground);
  font: italic 500 1.5rem var(--font-heading);
  letter-spacing: 0;
  text-transform: none;
  overflow-wrap: anywhere;
}

.confirm h2 { margin-bottom: 0.6rem }
.naming { width: 24rem }
.naming p { margin: 0; font-size: 0.85rem }
.naming button.primary { min-height: 0; font-size: inherit }

/* With no room on both sides of the dress, the panels share one column beside the scene. */
@media (width < 70rem) or (aspect-ratio < 3 / 2) {
  main { display: grid; grid-template: auto 1fr / minmax(0, 1fr) 19rem; height: auto }
  #scene { position: sticky; top: 0; grid-row: span 2; height: 100dvh }
  .panel { position: static; width: auto; max-height: none; align-content: start; border: 0; border-radius: 0 }
  .panel.lake { border-top: 1px solid var(--line) }
}

/* On a phone they go below it, and the main button stays within reach. */
@media (width < 44rem) and (orientation: portrait) {
  /* Toasts keep clear of that button's bar, unless the wardrobe covers it. */
  :root { --toasts-bottom: 5.5rem }
  :root:has(.wardrobe) { --toasts-bottom: 1rem }
  .toasts { --toasts-inset: auto 1rem var(--toasts-bottom) auto }

  main { display: block; padding-bottom: 7rem }
  #scene { position: static; height: min(62svh, 144vw) }

  .winch {
    position: fixed;
    z-index: 1;
    inset: auto 0 0;
    grid-template-columns: 9rem 1fr;
    align-items: center;
    padding: 0.5rem 1rem;
    border-top: 1px solid var(--line);
    background: var(--night);
  }

  .outlook { font-size: 0.8rem }
  .panel { gap: 1rem }
  .wardrobe[open] { width: 100vw; max-width: none; height: 100dvh; max-height: none; margin: 0; border: 0; border-radius: 0 }
}

/* On a phone that's held sideways, a card's words go beside its picture. */
@media (height < 30rem) and (width >= 32rem) {
  .rail { grid-template-columns: repeat(auto-fill, minmax(26rem, 1fr)) }
  .kept { display: grid; grid-template: auto 1fr / 14rem minmax(0, 1fr) }
  .likeness { grid-row: span 2 }
  .choices { margin: 0 0 auto }
}
