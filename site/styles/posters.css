/* The board's tabs and filters */
#board-tools {
  display: flex;
  flex-wrap: wrap;
  gap: 0.75rem 2rem;
  align-items: center;
  justify-content: space-between;
  scroll-margin: 5rem;
}
.filters { display: grid; flex: 0 1 36rem; grid-template-columns: 1.4fr 1fr 1fr; gap: 0.5rem }
.filters > * { width: 100%; min-width: 0 }

@media (max-width: 36rem) {
  .filters { grid-template-columns: 1fr 1fr }
  .filters input { grid-column: 1 / -1 }
}

/* A poster is a sheet of paper with a pin in it. */
.wall {
  display: grid;
  grid-template-columns: repeat(auto-fill, minmax(15rem, 1fr));
  gap: 2rem 1.5rem;
  padding: 0.5rem 0 0;
  list-style: none;
}
.poster {
  position: relative;
  display: flex;
  flex-direction: column;
  gap: 0.75rem;
  padding: 1.5rem 1.25rem 1.125rem;
  background: var(--paper);
  color: var(--paper-ink);
  outline: 1px solid var(--paper-edge);
  outline-offset: -7px;
  box-shadow: 0 1px 2px #3d250f33, 0 10px 18px -10px #3d250f66;
  text-align: center;
  overflow-wrap: anywhere;
}
.poster::before {
  content: "";
  position: absolute;
  inset: -0.4rem auto auto calc(50% - 0.45rem);
  width: 0.9rem;
  height: 0.9rem;
  border-radius: 50%;
  background: radial-gradient(circle at 35% 30%, #f08a72, #a8321f 60%);
  box-shadow: 0 2px 2px #0005;
}
.poster .masthead {
  padding-bottom: 0.4rem;
  border-bottom: 4px double;
  font: 800 1.75rem/1 var(--font-heading);
  letter-spacing: 0.14em;
  text-transform: uppercase;
}
.poster .title { font: 700 1.1rem/1.3 var(--font-heading); text-wrap: balance }
.poster .reward {
  margin-top: auto;
  font: 600 0.8rem var(--font-heading);
  letter-spacing: 0.12em;
  text-transform: uppercase;
}
.poster .reward strong {
  color: var(--string);
  font-size: 2.3em;
  font-weight: 800;
  letter-spacing: 0;
}
.small-print { color: var(--muted-foreground); font-size: 0.82rem }
.wall .poster { transition: rotate 150ms; transform-origin: top center }
.wall .poster:nth-child(3n + 1) { rotate: -0.7deg }
.wall .poster:nth-child(3n) { rotate: 0.6deg }
.wall .poster:is(:hover, :focus-within) { rotate: 0deg; outline-color: var(--string) }
.wall .title a { color: inherit; font-weight: inherit; text-decoration: none }
.wall .title a::after { content: ""; position: absolute; inset: 0 }
.wall footer {
  display: flex;
  gap: 0.5rem;
  justify-content: space-between;
  padding-top: 0.6rem;
  border-top: 1px solid var(--paper-edge);
  text-align: start;
}
.wall footer strong { flex: none; color: var(--paper-ink) }
.stamp {
  position: absolute;
  inset: 1.3rem 0 auto;
  width: fit-content;
  margin-inline: auto;
  padding: 0.15em 0.7em;
  border: 4px double;
  border-radius: 4px;
  background: var(--paper);
  font: 800 1.3rem/1.2 var(--font-heading);
  letter-spacing: 0.1em;
  text-transform: uppercase;
  rotate: -7deg;
}

/* A poster's own screen */
.poster-layout {
  display: grid;
  grid-template-columns: 21rem minmax(0, 1fr);
  gap: 2rem 2.5rem;
  align-items: start;
}
.full-size { gap: 1rem; padding: 1.75rem 1.5rem 1.5rem }
.full-size .masthead { font-size: 2.4rem }
.full-size .title { font-size: 1.4rem }
.full-size .reward {
  padding-top: 0.75rem;
  border-top: 1px solid var(--paper-edge);
  font-size: 1.05rem;
}
.full-size .stamp { top: 1.6rem; font-size: 1.6rem }
/* For a paragraph that a member wrote, with its line breaks. */
.keeps-lines { white-space: pre-line; overflow-wrap: anywhere }
.description { text-align: start }
.facts {
  display: flex;
  flex-wrap: wrap;
  gap: 0.25rem 1rem;
  padding: 0;
  list-style: none;
  font-size: 0.9rem;
}
.facts li { display: flex; gap: 0.35rem; align-items: center; margin: 0; overflow-wrap: anywhere }
.poster .facts, .centered { justify-content: center }

@media (max-width: 56rem) {
  .poster-layout { grid-template-columns: minmax(0, 1fr) }
}

/* Photos */
.photo {
  display: block;
  width: 100%;
  max-height: 22rem;
  border: 1px solid var(--paper-edge);
  object-fit: cover;
}
.wall .photo { height: 9rem }
.no-photo {
  display: grid;
  place-items: center;
  background: repeating-linear-gradient(-45deg, var(--cork) 0 1px, transparent 1px 6px);
  color: var(--twine);
}
.no-photo svg { width: 4.5rem; height: 4.5rem; stroke-width: 1 }
.enlarge { width: 100%; height: auto; margin: 0; padding: 0; cursor: zoom-in }
.photo-dialog { width: 60rem }
.photo-dialog .frame { height: 70dvh; margin-bottom: 1rem }
.photo-picker { padding: 0.75rem; border: 1px dashed var(--twine); border-radius: var(--radius) }
