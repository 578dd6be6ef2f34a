@import "stet/look";

@palette { color: #ff4fa3; gray: cool }

/* It's always night here, whatever the device prefers. */
:root {
  --night: #08061a;
  --panel: #110e29;
  --line: #2a2450;
  --soft: #c3bde0;

  --ice: #3fdcff;
  --pink: #ff4fa3;
  --amber: #ffb02e;
  --green: #45f0a0;
  --red: #ff5560;

  --background: #08061a;
  --foreground: #f4f1ff;
  --popover: #171334;
  --card: #110e29;
  --border: #2a2450;

  --radius: 12px;
  --font-size: 16px;
  --font-heading: "Rockwell", "Rockwell Nova", "Roboto Slab", Georgia, "DejaVu Serif", serif;
}

html, body { background: var(--night) }

h1, h2, p { margin: 0 }

.night { position: relative; isolation: isolate; min-height: 100dvh; background: none }

button:not(.primary, .danger, .ghost, .plain, .link, th *) { background: #2a2450 }
button:not(.primary, .danger, .ghost, .plain, .link, th *):hover { background: #39316b }
