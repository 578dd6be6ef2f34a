@import "stet/look";

@palette { color: #ff4fa3; gray: cool }

/* It's always night here, whatever the device prefers. */
:root {
  --night: #08061a;
  --panel: #110e29;
  --line: #2a2450;
  --soft: #c3bde0;

  --ice: #3fdcff;
  --pink: #ff4fa3;
  --amber: #ffb02e;
  --green: #45f0a0;
  --red: #ff5560;

  --radius: 12px;
  --font-size: 16px;
  --font-heading: "Rockwell", "Rockwell Nova", "Roboto Slab", Georgia, "DejaVu Serif", serif;
}

html, body { background: var(--night) }

h1, h2, p { margin: 0 }

.night {
  --background: var(--night);
  --popover: var(--panel);
  --card: var(--panel);
  --border: var(--line);

  position: relative;
  isolation: isolate;
  min-height: 100dvh;
  background: none;
}

/* Stet's notices are outside the night, and keep their own colors. */
:where(.night) button:not(.primary, .danger, .ghost, .plain, .link, th *) { background: #2a2450 }
:where(.night) button:not(.primary, .danger, .ghost, .plain, .link, th *):hover { background: #39316b }
