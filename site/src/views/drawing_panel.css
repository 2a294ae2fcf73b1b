.paper { position: relative; background: white; break-inside: avoid; }
img { display: block; width: 100vw; max-width: 100%; }

.pin { position: absolute; padding: 0; border-radius: 2em; font-size: clamp(9px, 1.1vw, 13px); line-height: 1; translate: -50% -50%; transition: scale 0.12s; }
.pin:hover { scale: 1.15; }
.is-placing { cursor: crosshair; }
.is-placing .pin { pointer-events: none; }

.tools { min-height: 3rem; padding: 0.4rem 1rem; border-top: 1px solid var(--border); }
select { width: auto; max-width: 12rem; }
.slider { display: flex; flex-direction: row; align-items: center; gap: 0.4rem; font-size: 0.75rem; }
.slider input { width: 5.5rem; }
