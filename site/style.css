@import "stet/look";

@palette { color: #e2452f; gray: warm }

:root {
  --font-sans: Felt, "Comic Sans MS", sans-serif;
  --font-heading: var(--font-sans);
  --font-size: 17px;
  --ink: #2b2233;
  --paper: #fffdf5;
  --highlighter: #ffe45c;
  --wonky: 14px 6px 16px 7px / 7px 15px 6px 14px;
  font-synthesis: none;
}

html, body { background: #f6eedb; color: var(--ink) }
h1, h2, h3, p { margin: 0; letter-spacing: 0 }

button:not(.plain, th *) {
  border: 2.5px solid var(--ink);
  border-radius: var(--wonky);
  background: var(--paper);
  color: var(--ink);
  box-shadow: none;

  &:hover:enabled { background: #fff3b0 }
  &[aria-pressed="true"], &[aria-pressed="true"]:hover, &.waiting { background: var(--highlighter) }
}

/* The village is as large as it can be with its caption still in the window. */
main {
  background: none;
  color: var(--ink);
  display: grid;
  grid-template-columns: minmax(0, max(640px, (100dvh - 164px) * 1200 / 760)) minmax(290px, 350px);
  justify-content: center;
  gap: 8px 16px;
  padding: 10px 16px;
}

main > header {
  grid-column: 1 / -1;
  display: flex;
  flex-wrap: wrap;
  align-items: center;
  justify-content: space-between;
  gap: 6px 20px;
}

h1 {
  font-size: 32px;
  line-height: 1.3;
  rotate: -1deg;
  -webkit-text-stroke: 1px;
  background: linear-gradient(transparent 55%, var(--highlighter) 55% 90%, transparent 90%);
}

.stage, aside { display: flex; flex-direction: column; gap: 10px; min-width: 0 }

.sheet {
  padding: 10px 12px;
  border: 3px solid var(--ink);
  border-radius: var(--wonky);
  background: var(--paper);
}

.calendar { display: flex; flex-wrap: wrap; align-items: center; gap: 4px }
.calendar strong { margin-right: 6px }

.day {
  padding: 4px 8px;
  border: 2.5px solid transparent;
  border-radius: var(--wonky);
  font-size: 15px;
  white-space: nowrap;

  &.in-spring { background: #c5ec9a }
  &.in-summer { background: #ffe680 }
  &.in-autumn { background: #ffc58f }
  &.in-winter { background: #c4e4fa }
  &:hover, &.awaited { border: 2.5px dashed var(--ink) }
  &[aria-current] { border: 2.5px solid var(--ink); rotate: -2deg }
}

/* It's never taller than the window, so that every doorstep can be on screen at once. */
.picture {
  position: relative;
  align-self: center;
  width: min(100% - 8px, (100dvh - 8px) * 1200 / 760);
  box-sizing: content-box;
  container-type: size;
  aspect-ratio: 1200 / 760;
  border: 4px solid var(--ink);
  border-radius: var(--wonky);
  overflow: hidden;
}

.paper { position: relative; width: 100cqw }
.paper canvas { display: block; width: 100%; height: auto; aspect-ratio: 1200 / 760 }

.narration { display: flex; align-items: center; gap: 12px }

.caption {
  flex: 1;
  display: flex;
  align-items: center;
  min-height: 70px;
  padding: 4px 14px;
  border: 3px solid var(--ink);
  border-radius: var(--wonky);
  background: #fff3b0;
  font-size: 21px;
  line-height: 1.25;
}

.pacing { display: flex; gap: 4px }
.pacing button { width: 42px; height: 42px; padding: 0 }

/* Two quick taps are two presses, and don't zoom the page. */
.pacing .next { width: 58px; touch-action: manipulation }

/* The zoom buttons go up in the sky, where they hide nobody's hens. */
.picture :has(> [aria-label="Zoom in"]) { inset: 6px 6px auto auto; flex-direction: row-reverse }
.picture button:is(:disabled, [aria-disabled="true"]):not([aria-label="Zoom in"]) { display: none }

.hotspot {
  position: absolute;
  translate: -50% -50%;
  min-height: 0;
  border-radius: var(--wonky);
  background: none;
  cursor: pointer;

  &:hover { outline: 3px dashed var(--ink) }
}

.waiting-deal { position: absolute }

.hint { color: #655c6e; font-size: 14px }

.rates { display: grid; gap: 4px }

.why {
  display: flex;
  align-items: baseline;
  justify-content: space-between;
  padding: 1px 8px;
  border-left: 10px solid;
  border-radius: 6px;
  font-size: 19px;

  &:hover { background: #fff3b0 }
  small { color: #c92318; font-size: 15px; text-decoration: underline 2px }
}

.verdict { min-height: 2.6em; margin-top: 4px; color: #1d7a37; font-size: 16px; line-height: 1.3 }
.verdict.open { color: #c92318 }

dialog.comic { width: min(1280px, 100vw - 20px) }
dialog.confirm { width: min(420px, 100vw - 20px) }

dialog {
  max-width: none;
  max-height: calc(100dvh - 20px);
  padding: 16px 20px;
  border: 4px solid var(--ink);
  border-radius: var(--wonky);
  background: var(--paper);
  color: var(--ink);

  &[open]:not(.confirm) { display: block }
  h2 { font-size: 27px; -webkit-text-stroke: 0.5px }
  .close { position: sticky; top: 0; z-index: 1; float: right; margin-left: 12px }
}

/* Pinching the page would leave the toasts behind, so they're placed by the screen's own edges. */
.toasts {
  --margin: calc(1rem / var(--pinch));
  --right: calc(100% - var(--screen-right) + var(--margin));
  --toasts-inset: auto var(--right) calc(100% - var(--screen-bottom) + var(--margin)) auto;
  scale: calc(1 / var(--pinch));
  transform-origin: bottom right;
}

/* If they don't all fit, the last run off the screen. So a waiting deal's notice goes first. */
.toasts:popover-open { display: flex; flex-direction: column }
.toast:has([aria-keyshortcuts]) { order: -1 }

.toast { border: 3px solid var(--ink); border-radius: var(--wonky); background: var(--paper) }

dialog.books { width: min(780px, 100vw - 20px) }
.books h3 { margin-top: 14px; font-size: 21px }
.sums, .winters { clear: both; display: grid; grid-template-columns: auto 1fr; gap: 4px 14px; margin: 12px 0 }
:is(.sums, .winters) :is(dt, dd) { margin: 0; font-size: 18px }
:is(.sums, .winters) dt { color: #c92318 }

.extras { display: flex; gap: 6px; margin-top: auto }
.extras button { flex: 1 1 auto; padding: 0 4px; font-size: 15px; white-space: nowrap }

@media (width < 1280px) or (height < 740px) {
  h1 { font-size: 26px }
  .day { padding: 3px 5px; font-size: 13px }
  .caption { min-height: 60px; font-size: 18px }
}

@media (width < 900px) {
  main { display: flex; flex-direction: column; padding: 8px }
  .stage { display: contents }
  .calendar { flex-wrap: nowrap; max-width: 100%; padding: 3px 3px 3px 0; overflow-x: auto; white-space: nowrap }
  .day { flex: none }
  .narration { flex-direction: column; gap: 8px }
  .caption { align-self: stretch; flex: none; min-height: 80px; font-size: 17px }
}

/* On a phone, the village stays in sight while you scroll down to meddle with it. */
@media (width < 600px) and (height > 600px) {
  .picture { position: sticky; top: 0; z-index: 1 }

  /* A control that gets the focus is scrolled out from under it. */
  :is(.narration, aside) * { scroll-margin-top: calc(100vw * 760 / 1200) }
}

/* On a sideways phone, the caption and its buttons go beside the village, so one scroll shows all. */
@media (width >= 560px) and (height <= 500px) {
  main { display: flex; flex-direction: column; padding: 8px }

  .stage {
    display: grid;
    grid-template-columns: minmax(0, calc((100dvh - 24px) * 1200 / 760)) minmax(242px, 1fr);
    gap: 8px;
  }

  /* The picture alone sets the height, so a long caption can't move Next from under a finger. */
  .narration { flex-direction: column; gap: 8px; contain: size }
  .caption { align-self: stretch; align-items: safe center; flex: 1; padding: 4px 8px; overflow-y: auto; font-size: 16px }

  /* Toasts keep clear of the village and the buttons. */
  .toasts {
    --margin: calc(8px / var(--pinch));
    --toasts-inset: calc(var(--screen-top) + var(--margin)) var(--right) auto auto;
    width: 242px;
    transform-origin: top right;
  }

  .toast { flex-wrap: wrap }
  .toast > span:has(+ [aria-keyshortcuts]) { flex-basis: 100% }
}
