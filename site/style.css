@import "stet/look";

@palette { color: #d0202a; gray: warm }

:root {
  --wire: #d0202a;
  --table: #e7e4de;
  --font-heading: "Iowan Old Style", "Palatino Linotype", Palatino, Georgia, "Liberation Serif", serif;
}

body, main { background: var(--table) }

main {
  display: grid;
  grid-template:
    "header   canvas" auto
    "lineage  canvas" minmax(0, 1fr)
    "controls canvas" auto / 300px minmax(0, 1fr);
  height: 100dvh;
}

main > header { grid-area: header; padding: 28px 8px 14px 28px }
main > header p { margin: 10px 0 0; color: var(--muted-foreground) }
h1 { margin: 0; font-size: 2.5rem; font-weight: 400; line-height: 1; letter-spacing: -0.02em }

canvas { grid-area: canvas; width: 100%; height: 100%; cursor: crosshair; touch-action: none }

/* A long press is the whole game, so it mustn't select text or bring up a menu. */
canvas, .hold { -webkit-user-select: none; user-select: none; -webkit-touch-callout: none }

.controls { grid-area: controls; display: grid; gap: 12px; padding: 12px 8px 16px 28px }

.narration { display: grid; align-content: end; height: 2.6em; margin: 0; font: italic 1.1rem / 1.3 var(--font-heading) }

.hold {
  height: 56px;
  border: 0;
  border-radius: 28px;
  background: var(--wire);
  box-shadow: 0 4px 0 #8f111a;
  color: white;
  font: 1.2rem var(--font-heading);
  touch-action: none;
  transition: translate 80ms, box-shadow 80ms, background 300ms, color 300ms;
}

.hold.held { translate: 0 3px; box-shadow: 0 1px 0 #8f111a }

.hold[aria-disabled="true"] {
  background: #f7f5f0;
  box-shadow: 0 4px 0 #d0cdc6;
  color: #8a867f;
  opacity: 1;
  translate: none;
}

.tools { display: grid; grid-auto-flow: column; grid-auto-columns: 1fr }
.tools button { flex-direction: column; gap: 3px; height: auto; padding: 8px 0; font-size: 0.78rem }

.nameplate {
  grid-area: canvas;
  place-self: start end;
  display: grid;
  margin: 28px;
  font: 1.1rem / 1.25 var(--font-heading);
  text-align: end;
  pointer-events: none;
}

.nameplate small { color: var(--wire); font: 600 0.75rem var(--font-sans); letter-spacing: 0.12em }
.nameplate strong { font-size: 1.6em; font-weight: 400 }
.nameplate em { color: var(--muted-foreground) }
.nameplate b { margin-top: 0.3em; font: 600 0.75rem var(--font-sans) }
.nameplate span { display: grid; justify-self: end; width: clamp(44px, 12vmin, 104px); margin-top: 0.3em }

.toasts { --toasts-inset: 1rem 1rem auto auto }

/* On an upright screen, the block is above the controls. */
@media (max-aspect-ratio: 1) {
  main { grid-template: "header" auto "canvas" minmax(0, 1fr) "lineage" 150px "controls" auto / minmax(0, 1fr) }
  main > header { padding: 18px 18px 6px }
  main > header p { display: none }
  h1 { font-size: 1.9rem }
  .controls { gap: 8px; padding: 0 18px 8px }
  .narration { align-content: center; text-align: center }
  .nameplate { margin: 4px 18px; font-size: 0.85rem }
}

/* A phone on its side has room for little but the block and the buttons. */
@media (max-height: 520px) and (min-aspect-ratio: 1) {
  main > header { padding-block: 14px 0 }
  main > header p { display: none }
  h1 { font-size: 1.6rem }
  .controls { gap: 6px; padding-block: 0 4px }
}

/* On a short upright screen, the title and the portraits give up room. The canvas needs 230px for a
   balcony to be 32 by 24. */
@media (max-aspect-ratio: 1) and (max-height: 660px) {
  main { grid-template-rows: auto minmax(0, 1fr) 58px auto }
  main > header { padding-block: 6px 4px }
  h1 { font-size: 1.25rem }

  /* These move up to keep off the top balconies. */
  .nameplate { margin-top: -22px }
  .toasts { --toasts-inset: 0 1rem auto auto }
}
