@import "stet/look";

@palette { color: #b5332a; gray: warm }

:root {
  color-scheme: light;
  --radius: 4px;
  --font-size: 14px;
  --font-heading: "Iowan Old Style", "Palatino Linotype", Georgia, "Liberation Serif", serif;
  --typewriter: "Courier Prime", "Courier New", "Liberation Mono", monospace;
  --paper: #f8f4e9;
  --manila: #ecd9a8;
  --ink: #26222e;
  --soft-ink: #5d5548;
  --stamp: #b5332a;
  --approved: #1f6b45;
  --biro: #27469c;
  --chalk: #f3ecd9;
}

body { margin: 0; background: #20302f }

/* Each department has its own colour of ink. */
.from-payroll { --department: #1f6b45 }
.from-registry { --department: #6a3d9a }
.from-fire { --department: #bd4511 }
.from-census { --department: #1d5fa8 }
.from-maps { --department: #0c6f78 }
.from-drains { --department: #6f5518 }
.from-archives { --department: #8c2f4d }
.from-stationery { --department: #4a55b5 }
.from-legal { --department: #3f4650 }
.from-morale { --department: #b02a80 }

/* A long label wraps on a narrow phone, where Stet's look would let it stick out. */
:is(dialog, .ending) button { max-width: 100%; padding-block: 2px; line-height: 1.2; white-space: normal }

.caption {
  margin: 0;
  font: 700 11px/1.3 var(--font-sans);
  letter-spacing: 0.09em;
  text-transform: uppercase;
}

@media (prefers-reduced-motion: reduce) {
  *, ::before, ::after { animation: none !important; transition: none !important }
}
