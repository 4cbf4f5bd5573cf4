@import "stet/look";
@palette { color: #d9a55b; gray: warm }

:root {
  --font-heading: "Iowan Old Style", "Palatino Linotype", Palatino, Georgia, serif;
  --font-size: 14px;
  --glass: rgb(20 15 11 / 0.86);
  --cream: #f3e9d4;
}

.lime { --leaf: #8fd13f; }
.amber { --leaf: #ffb627; }
.rose { --leaf: #f4496d; }
.violet { --leaf: #a874f5; }
.azure { --leaf: #36c3e0; }

body { margin: 0; background: #14100c; }
main { display: grid; height: 100dvh; color: var(--cream); }

/* The world, and the controls that float over it. */
.stage { position: relative; min-width: 0; min-height: 0; overflow: hidden; }
canvas { position: absolute; inset: 0; width: 100%; height: 100%; touch-action: none; cursor: crosshair; outline-offset: -2px; }
.no-gpu { position: absolute; inset: 40% 1rem auto; text-align: center; font-size: 1.2rem; }

.controls { position: absolute; inset: auto 0 12px; display: grid; gap: 6px; justify-items: center; pointer-events: none; }
.hint { margin: 0 8px; padding: 2px 12px; border-radius: 12px; background: rgb(20 15 11 / 0.7); text-align: center; }
.toolbar { display: flex; padding: 5px 0; border: 1px solid #ffffff1c; border-radius: 14px; background: var(--glass); pointer-events: auto; }
.toolbar > div { display: flex; gap: 2px; padding: 0 5px; }
.toolbar > div + div { border-left: 1px solid #ffffff1c; }
.toolbar button { width: 40px; height: 40px; min-height: 0; padding: 0; border: 0; border-radius: 10px; background: none; box-shadow: none; color: var(--leaf, var(--cream)); }
.toolbar button:hover { background: #ffffff18; }
.toolbar button[aria-pressed="true"] { background: var(--leaf, var(--cream)); color: #1a130c; }
.toolbar svg { width: 21px; height: 21px; }
.toolbar .seed svg { fill: color-mix(in srgb, currentColor 30%, transparent); }

.toasts { --toasts-inset: 1rem auto auto 1rem; }
