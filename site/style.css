@import "stet/look";

@palette { color: #d0202a; gray: warm }

:root {
  --wire: #d0202a;
  --table: #e7e4de;
  --font-heading: "Iowan Old Style", "Palatino Linotype", Palatino, Georgia, "Liberation Serif", serif;
}

body, main { background: var(--table) }

main {
  display: grid;
  grid-template:
    "header   canvas" auto
    "lineage  canvas" minmax(0, 1fr)
    "controls canvas" auto / 300px minmax(0, 1fr);
  height: 100dvh;
}

main > header { grid-area: header; padding: 28px 8px 14px 28px }
main > header p { margin: 10px 0 0; color: var(--muted-foreground) }
h1 { margin: 0; font-size: 2.5rem; font-weight: 400; line-height: 1; letter-spacing: -0.02em }

canvas { grid-area: canvas; width: 100%; height: 100% }
