@import "stet/look";

@palette { color: #a2452a; gray: warm }

:root {
  --font-heading: "Iowan Old Style", "Palatino Linotype", Georgia, "Liberation Serif", serif;
}

html, body { margin: 0; height: 100%; overflow: hidden; background: #8f9350; }
canvas { position: fixed; inset: 0; width: 100%; height: 100%; touch-action: none; }
.no-gpu { position: fixed; inset: 40% 1rem auto; width: fit-content; margin: auto; }

.panel {
  padding: 0.65rem 0.85rem;
  border-radius: 10px;
  background: #faf4e4f0;
  box-shadow: 0 2px 10px #1c150a50;
  pointer-events: auto;
}

.toolbar {
  position: fixed;
  inset: auto 0.5rem 0.75rem;
  display: grid;
  justify-items: center;
  gap: 0.4rem;
  pointer-events: none;
}

.toolbar .panel { padding: 0.4rem 0.6rem; justify-content: center; gap: 0.4rem 0.9rem; }
.toolbar .segmented { background: #e9dfc6; }
.hint { margin: 0; padding: 0.15rem 0.8rem; border-radius: 1rem; color: white; background: #241c10b0; text-align: center; }
.toasts { --toasts-inset: auto 0.75rem 7rem auto; }
