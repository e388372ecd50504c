.lineage {
  grid-area: lineage;
  overflow-y: auto;
  padding: 0 8px 20px 28px;
  scrollbar-width: thin;
  mask-image: linear-gradient(to top, transparent, black 20px);
}

.instructions { display: grid; gap: 14px; margin: 14px 0 0; padding: 18px 0 0; border-top: 1px solid #cdc9c1; list-style: none }
.instructions li { margin: 0; color: var(--muted-foreground) }
.instructions strong { color: var(--foreground); font: italic 1.25rem var(--font-heading) }

h2 { margin: 12px 0 8px; font: italic 1.05rem var(--font-heading) }

.family { display: grid; grid-template-columns: repeat(4, minmax(0, 1fr)); gap: 8px 6px; margin: 0; padding: 0; list-style: none }
.family li { margin: 0 }
.family button { display: grid; gap: 3px; width: 100%; padding: 0; font-size: 0.66rem; line-height: 1.15; text-align: center }
.family span { color: var(--muted-foreground) }

svg { width: 100%; height: auto; background: #fffefb; box-shadow: 2px 1.5px 0 #cbc9cb }
polyline { fill: none; stroke: var(--wire); stroke-width: 1.2; stroke-linecap: round; stroke-linejoin: round }
button:hover svg { box-shadow: 0 0 0 1.5px var(--wire) }

@media (max-aspect-ratio: 1) {
  .lineage { padding: 0 18px; scroll-padding: 28px 0 20px }
  .instructions { gap: 4px; margin: 0; padding: 0; border: 0; font-size: 0.82rem; line-height: 1.3 }
  .instructions strong { font-size: 1rem }
  h2 { margin: 0 0 4px }
  .family { grid-template-columns: repeat(auto-fill, minmax(44px, 1fr)); gap: 5px; margin-bottom: 12px }
  .family:last-child { margin-bottom: 20px }
  .family span { display: none }
}

/* On a short upright screen, it's one row that scrolls sideways. */
@media (max-aspect-ratio: 1) and (max-height: 660px) {
  .lineage {
    display: flex;
    align-items: center;
    gap: 8px;
    overflow: auto hidden;
    scroll-padding: 0 18px 0 90px;
    mask-image: linear-gradient(to right, transparent, black 16px calc(100% - 16px), transparent);
  }

  .lineage > * { flex: none; grid-auto-flow: column }
  .lineage h2 { width: 64px; margin: 0; font-size: 0.8rem }
  .lineage .family { grid-template-columns: none; grid-auto-columns: 44px; margin: 0 }
  .instructions { grid-auto-columns: 256px; gap: 12px }
}
