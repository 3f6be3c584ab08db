/* Tips. Each step along a trail adds a rail beside the tip. */
.tips { gap: 2rem }
.thread { --indent: 1.5rem; padding: 0; margin-top: -0.75rem; list-style: none }
.thread > li {
  margin: 0;
  padding: 0.75rem 0 0 calc(var(--depth) * var(--indent));
  background: repeating-linear-gradient(to right, var(--paper-edge) 0 2px, transparent 2px var(--indent))
    calc(var(--indent) / 2) 0 / calc(var(--depth) * var(--indent)) no-repeat;
}
.tip {
  display: grid;
  gap: 0.5rem;
  padding: 0.875rem 1rem;
  border: 1px solid var(--border);
  border-radius: var(--radius);
  background: var(--card);
  scroll-margin: 6rem;
}
.tip > header, .tip > footer {
  display: flex;
  flex-wrap: wrap;
  gap: 0.25rem 0.5rem;
  align-items: center;
  overflow-wrap: anywhere;
}
.tip > footer:empty, .facts:empty { display: none }
.tip .facts { font-weight: 600 }
/* A price has no limit, so one that's too long for its line is drawn smaller. */
.facts:has(.price) { container-type: inline-size }
.price { font-size: min(1em, (100cqi - 1.5rem) / var(--length) * 1.5); white-space: nowrap }
.tip > .tip-form {
  margin-top: 0.25rem;
  padding-top: 0.75rem;
  border-top: 1px dashed var(--paper-edge);
}
.pin {
  display: inline-grid;
  flex: none;
  place-items: center;
  min-width: 1.6rem;
  height: 1.6rem;
  border: 2px solid var(--paper-edge);
  border-radius: 1rem;
  background: var(--paper);
  font-size: 0.78rem;
  font-weight: 700;
}
.reply {
  padding-inline-start: 0.75rem;
  border-inline-start: 3px solid var(--paper-edge);
  color: var(--muted-foreground);
  font-size: 0.92rem;
}
.reply strong { display: block; margin-bottom: 0.25rem; color: var(--foreground) }
.locked { display: inline-flex; gap: 0.25rem; align-items: center }
.tip-picker { display: grid; gap: 0.35rem; min-width: 0 }
.tip-option { max-width: 34rem; padding-block: 0.25rem; overflow-wrap: anywhere; white-space: normal }
.chosen-tip { display: flex; gap: 0.75rem; overflow-wrap: anywhere }
.chosen-tip > div { display: grid; flex: 1; gap: 0.2rem }

/* A trail is a red string through its tips' pins. */
.pin.on-trail { border-color: var(--string); background: var(--string); color: var(--paper) }
.trail { padding: 0; list-style: none }
.trail > li { display: flex; gap: 0.75rem; margin: 0; overflow-wrap: anywhere }
.trail > li:not(:last-child) { padding-bottom: 1rem }
.trail > .leads-on {
  background: linear-gradient(var(--string) 0 0) calc(0.8rem - 1.5px) 0 / 3px 100% no-repeat;
}
.trail > li > div { display: grid; flex: 1; gap: 0.2rem }
.credited { justify-self: start; border: 1px dashed var(--credit); background: none; color: var(--credit) }
.trail .facts { font-weight: 600 }
.shares {
  display: grid;
  grid-template-columns: repeat(auto-fill, minmax(min(11.5rem, 100%), 1fr));
  gap: 0.5rem;
  padding: 0;
  list-style: none;
}
.shares > li {
  display: flex;
  gap: 0.6rem;
  margin: 0;
  padding: 0.6rem 0.7rem;
  border: 1px dashed var(--paper-edge);
  border-radius: var(--radius);
  background: var(--paper);
  overflow-wrap: anywhere;
}
.shares div { display: grid; align-content: start; justify-items: start }
.shares strong { font: 700 1.25rem/1.3 var(--font-heading); white-space: nowrap }
.shares small { color: var(--muted-foreground); font-size: 0.78rem }
.thanks {
  padding: 0.75rem 1rem;
  border-radius: var(--radius);
  background: var(--success-soft);
  font-style: italic;
}
.mark-dialog { width: 42rem }
.mark-dialog > .stack { margin-bottom: 1rem }
.mark-dialog h2 { outline: none }
#winning-trail { scroll-margin: 5rem }

/* The map of trails. Its pins are placed by their middles. */
.corkboard {
  position: relative;
  max-height: 24rem;
  overflow: auto;
  border: 1px solid var(--paper-edge);
  border-radius: var(--radius);
  background: radial-gradient(var(--paper-edge) 1px, transparent 1px) 0 0 / 12px 12px local var(--cork);
}
.corkboard > svg { display: block; max-width: none }
.corkboard > svg path { fill: none; stroke: var(--twine); stroke-width: 2; stroke-linejoin: round }
.corkboard > svg .on-trail { stroke: var(--string); stroke-width: 4 }
.corkboard > svg .credit { stroke: var(--credit); stroke-width: 3; stroke-dasharray: 7 5 }
/* A string has a gap where another passes over it. The caps hide the seams of what's drawn again. */
.corkboard > svg .gap { stroke: var(--cork); stroke-width: 12 }
.corkboard > svg g > :not(.gap, .credit) { stroke-linecap: square }
.corkboard .origin {
  position: absolute;
  display: grid;
  place-items: center;
  width: 30px;
  height: 38px;
  background: var(--paper);
  box-shadow: 0 1px 3px #0006;
  translate: -50% -50%;
}
.corkboard button {
  position: absolute;
  display: grid;
  gap: 0;
  justify-items: center;
  width: 84px;
  padding: 0;
  background: none;
  opacity: 1;
  translate: -50% -16px;
}
.corkboard .pin { min-width: 32px; height: 32px; box-shadow: 0 1px 3px #0006; font-size: 0.9rem }
.corkboard :is([aria-pressed=true], :enabled:hover) .pin {
  outline: 2px solid var(--string);
  outline-offset: 1px;
}
.corkboard .name {
  max-width: 84px;
  margin-top: 2px;
  overflow: hidden;
  color: var(--paper-ink);
  font-size: 0.75rem;
  text-overflow: ellipsis;
  white-space: nowrap;
}

@media (max-width: 56rem) {
  .thread { --indent: 0.6rem }
}
