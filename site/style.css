@import "stet/look";

@palette { color: #a2452a; gray: warm }

:root {
  --font-heading: "Iowan Old Style", "Palatino Linotype", Georgia, "Liberation Serif", serif;
}

html, body { margin: 0; height: 100%; overflow: hidden; background: #8f9350; }
canvas { position: fixed; inset: 0; width: 100%; height: 100%; touch-action: none; }
.no-gpu { position: fixed; inset: 40% 1rem auto; width: fit-content; margin: auto; }
