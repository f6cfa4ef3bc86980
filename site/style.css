@import "stet/look";

@palette { color: #d92f5a; gray: warm }

:root {
  --ink: #3b2a45;
  --soft-ink: #6b5a73;
  --paper: #fff7e8;
  --sunshine: #ffd23f;
  --radius: 14px;
  --font-sans: ui-rounded, "SF Pro Rounded", "Nunito", "Trebuchet MS", system-ui, sans-serif;
  --font-heading: var(--font-sans);
}

body, main { background: var(--paper); color: var(--ink) }

main {
  display: grid;
  grid-template-columns: minmax(0, 1fr) 21.5rem;
  gap: 0.9rem 1.4rem;
  max-width: 96rem;
  margin: auto;
  padding: 1rem 1.4rem;
}

main > header { grid-column: 1 / -1; display: flex; flex-wrap: wrap; align-items: baseline; gap: 0 1rem }
main > header p { color: var(--soft-ink) }
.sound { margin-left: auto; align-self: center }
h1 { font-size: 1.8rem; font-weight: 800 }

.stage { position: relative; height: max(30rem, 100dvh - 6rem) }
#stage { display: block; width: 100%; height: 100%; border-radius: 24px; background: #bfe6fa; touch-action: none }
#stage.styling { cursor: crosshair }

.hint { position: absolute; top: 0.8rem; inset-inline: 0.8rem; width: fit-content; margin: auto; padding: 0.35rem 1rem; border-radius: 1.2rem; background: #fffe; font-weight: 600; text-align: center; pointer-events: none }

.tally { position: absolute; left: 0.8rem; bottom: 0.8rem; display: flex; gap: 0.3rem; margin: 0; padding: 0; list-style: none; pointer-events: none }
.tally li { margin: 0; padding: 0.15rem 0.6rem; border-radius: 1rem; background: #fffd; font-size: 0.8rem }

/* Advice goes over the stage, so that it doesn't cover the button that it names. */
.toasts { --toasts-inset: auto auto 4rem 2rem }

aside { display: grid; gap: 0.8rem; align-content: start }

.step { display: grid; gap: 0.7rem; min-width: 0; margin: 0; padding: 0.85rem 1rem; border: 0; border-radius: 20px; background: white; box-shadow: 0 2px 0 #ecdfc6 }
.step legend { float: left; display: flex; align-items: center; gap: 0.5rem; margin: 0; padding: 0; font-size: 1.05rem; font-weight: 800 }
.step-number { display: grid; place-items: center; width: 1.6rem; height: 1.6rem; border-radius: 50%; background: var(--sunshine); font-size: 0.9rem }
.step p { display: flex; justify-content: space-between; align-items: center; margin: 0; color: var(--soft-ink); font-size: 0.85rem }

.tools { display: grid; grid-template-columns: repeat(5, 1fr); gap: 0.25rem }
.tools button { display: grid; justify-items: center; gap: 0.1rem; padding: 0.45rem 0.1rem; border: 2px solid transparent; border-radius: var(--radius); background: var(--paper); font-size: 0.8rem; font-weight: 700 }
.tools button[aria-pressed="true"] { border-color: var(--ink); background: var(--sunshine) }
.tools svg { width: 1.4rem; height: 1.4rem }

.choices { display: grid; gap: 0.4rem }
.swatches { display: grid; grid-template-columns: repeat(8, 1fr); gap: 0.45rem }
.skins p { grid-column: span 3; align-self: center }
.swatch { aspect-ratio: 1; min-height: 0; border-radius: 50%; forced-color-adjust: none }
.swatch[aria-pressed="true"] { box-shadow: 0 0 0 2px white, 0 0 0 4.5px var(--ink) }
.swatch:focus-visible { outline-offset: 5px }
.ideas { display: grid; grid-template-columns: repeat(3, 1fr); gap: 0.35rem }
.edits { display: flex; flex-wrap: wrap; justify-content: space-between }
.edits button { padding-inline: 0.45rem }

.step:disabled { opacity: 0.65 }

.big { min-height: 2.9rem; font-size: 1.05rem; font-weight: 800 }
.big:not(.primary) { background: #d5dfee; color: var(--ink) }

.static { display: flex; align-items: center; gap: 0.2rem }
.static output { margin-left: auto; font-weight: 700 }
.bolt { display: flex; color: #cdc3b4 }
.bolt svg { width: 1.5rem; height: 1.5rem }
.bolt.lit { color: #b86e00 }
.bolt.lit svg { fill: var(--sunshine) }

.gallery { grid-column: 1 / -1; padding-block: 0.5rem 1rem }
.gallery h2 { font-weight: 800 }
.gallery p { color: var(--soft-ink) }
.prints { display: grid; grid-template-columns: repeat(auto-fill, minmax(min(11.5rem, 45%), 1fr)); gap: 1rem; margin-top: 1rem }
.prints button { padding: 0; overflow: hidden; border-radius: 8px; box-shadow: 0 3px 10px #3b2a4530; rotate: -1.5deg }
.prints button:nth-child(even) { rotate: 1.5deg }
.prints button:hover { rotate: 0deg }
.prints canvas, .portrait canvas { display: block; width: 100%; height: auto }

.portrait { width: min(60rem, 94vw, 125dvh); max-width: none; padding: 0.5rem 0.5rem 1.4rem; background: white }
.portrait footer { display: flex; flex-wrap: wrap; justify-content: center; gap: 0.6rem; margin: 0 }

/* On a short laptop screen, this keeps both big buttons in view. */
@media (max-height: 45rem) {
  .step { gap: 0.45rem; padding-block: 0.6rem }
  .big { min-height: 2.4rem }
}

/* On a narrow screen the controls go under the stage, with the slide's first, so a trip is in view. */
@media (max-width: 54rem) {
  main { grid-template-columns: minmax(0, 1fr); gap: 0.6rem; padding: 0.6rem }
  main > header p { display: none }
  h1 { align-self: center; font-size: 1.35rem }
  .stage { height: min(112vw, 62dvh) }
  .hint { top: 0.5rem; font-size: 0.8rem }
  .tally { left: 0.6rem; bottom: 0.4rem }
  .tally li { font-size: 0.7rem }
  .playing { order: -1; grid-template-columns: 1fr 1fr; gap: 0.5rem; padding: 0.6rem }
  .playing legend, .step-number { display: none }
  .playing .big { padding-inline: 0.4rem; font-size: 0.85rem; white-space: normal }
  .static { order: 1; grid-column: 1 / -1 }
  .swatches { max-width: 24rem }
  .edits button { flex: auto; flex-direction: column; gap: 0.1rem; min-height: 2.75rem }
  .toasts { --toasts-inset: auto 1rem 1rem auto }
}
