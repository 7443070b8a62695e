@import "stet/look";

@palette { color: #1f6f9c }

:root {
  --ink: #2b2320;
  --paper: #fdf6e9;
  --font-heading: "Iowan Old Style", "Palatino Linotype", Palatino, Georgia, serif;
  --radius: 10px;
}

.game {
  position: fixed;
  inset: 0;
  overflow: clip;
  color: var(--ink);
  background: #ecd3b4;
}

canvas {
  position: absolute;
  inset: 0;
  width: 100%;
  height: 100%;
}

/* The header */

.game > header {
  position: absolute;
  inset: 0 0 auto;
  z-index: 1;
  display: flex;
  align-items: center;
  gap: 4px;
  padding: 10px clamp(12px, 2.5vw, 32px);
}

.game > header hgroup { margin-inline-end: auto }
.game > header h1 { font-size: clamp(1rem, 4vw, 1.7rem); line-height: 1.15; white-space: nowrap }
.game > header p { margin: 0; color: inherit; font-size: clamp(0.72rem, 3vw, 0.95rem) }
