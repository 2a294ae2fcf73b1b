.verdict {
  display: inline-flex;
  align-items: center;
  gap: 0.3em;
  padding: 0.1rem 0.5rem;
  border-radius: var(--radius);
  background: var(--tone-wash);
  color: var(--tone);
  font-size: 0.8125rem;
  font-weight: 600;
  white-space: nowrap;
}

.balloon {
  display: inline-grid;
  flex: none;
  place-items: center;
  min-width: 2.1em;
  height: 2.1em;
  padding-inline: 0.25em;
  border: 2px solid var(--tone);
  border-radius: 2em;
  background: var(--tone-wash);
  color: var(--tone);
  font-weight: 700;
  line-height: 1;
}
.balloon[data-verdict="failed"] { background: var(--tone); color: var(--card); }
.balloon[data-verdict="too_close"] { border: 4px double var(--tone); }
.balloon[data-verdict="open"] { border-style: dashed; }

.callout { display: inline-flex; flex-wrap: wrap; align-items: center; gap: 0.1em 0.6em; font-family: var(--figures); }
.callout > span { align-self: center; margin: 0; }
.control-frame { display: inline-flex; border: 1px solid; line-height: 1.5; }
.control-frame svg { width: 1.5em; height: 1.5em; border-right: 1px solid; fill: none; stroke: currentColor; stroke-width: 1.2; }
.control-frame span { display: inline-flex; align-items: center; gap: 0.25em; padding-inline: 0.4em; }
abbr { display: grid; place-items: center; width: 1.5em; height: 1.5em; border: 1px solid; border-radius: 50%; font-size: 0.78em; line-height: 1; text-decoration: none; }
