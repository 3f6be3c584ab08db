@import "stet/look";

/* The build works out the page's colors from this one. `stet doc PAGE-PARTS.look` has the other settings, and the classes. */
@palette { color: #a8321f; gray: warm }

:root {
  --font-heading: Rockwell, "Rockwell Nova", "Roboto Slab", "DejaVu Serif", Georgia, serif;
  --font-size: 15px;
  --radius: 6px;
  --wall: light-dark(#f7f1e6, #191512);
  --secondary: light-dark(#f1e7d5, #322a22);
  --paper: light-dark(#fffaeb, #2c251c);
  --paper-edge: light-dark(#d9c7a0, #574932);
  --paper-ink: light-dark(#35251a, #f1e4c9);
  --cork: light-dark(#eee0c3, #241e16);
  --twine: light-dark(#a08b63, #7d6b4c);
  --string: light-dark(#b8321c, #f0836b);
}

body { background: var(--wall) }
.brand { font-family: var(--font-heading); letter-spacing: 0.1em; text-transform: uppercase }
.account-menu .wide-only { max-width: 12rem; overflow: hidden; text-overflow: ellipsis }

/* These space their parts with a gap. */
:where(.poster, .tip, .trail div, .mark-dialog form) > :where(:not(dialog)) { margin-block: 0 }

/* Forms */
form.card, .tip-form, p.alert { max-width: none }
.pair { display: grid; grid-template-columns: repeat(auto-fit, minmax(9rem, 1fr)); gap: 1rem; align-items: start }
.input.amount { max-width: 9rem }

/* The board's tabs and filters */
#board-tools { display: flex; flex-wrap: wrap; gap: 0.75rem 2rem; align-items: center; justify-content: space-between; scroll-margin: 5rem }
.filters { display: grid; flex: 0 1 36rem; grid-template-columns: 1.4fr 1fr 1fr; gap: 0.5rem }
.filters > * { width: 100%; min-width: 0 }

@media (max-width: 36rem) {
  .filters { grid-template-columns: 1fr 1fr }
  .filters input { grid-column: 1 / -1 }
}

/* A poster is a sheet of paper with a pin in it. */
.wall { display: grid; grid-template-columns: repeat(auto-fill, minmax(15rem, 1fr)); gap: 2rem 1.5rem; padding: 0.5rem 0 0; list-style: none }
.poster {
  position: relative;
  display: flex;
  flex-direction: column;
  gap: 0.75rem;
  padding: 1.5rem 1.25rem 1.125rem;
  background: var(--paper);
  color: var(--paper-ink);
  outline: 1px solid var(--paper-edge);
  outline-offset: -7px;
  box-shadow: 0 1px 2px #3d250f33, 0 10px 18px -10px #3d250f66;
  text-align: center;
  overflow-wrap: anywhere;
}
.poster::before {
  content: "";
  position: absolute;
  inset: -0.4rem auto auto calc(50% - 0.45rem);
  width: 0.9rem;
  height: 0.9rem;
  border-radius: 50%;
  background: radial-gradient(circle at 35% 30%, #f08a72, #a8321f 60%);
  box-shadow: 0 2px 2px #0005;
}
.poster .masthead { padding-bottom: 0.4rem; border-bottom: 4px double; font: 800 1.75rem/1 var(--font-heading); letter-spacing: 0.14em; text-transform: uppercase }
.poster .title { font: 700 1.1rem/1.3 var(--font-heading); text-wrap: balance }
.poster .reward { margin-top: auto; font: 600 0.8rem var(--font-heading); letter-spacing: 0.12em; text-transform: uppercase }
.poster .reward strong { color: var(--string); font-size: 2.3em; font-weight: 800; letter-spacing: 0 }
.small-print { color: var(--muted-foreground); font-size: 0.82rem }
.wall .poster { transition: rotate 150ms; transform-origin: top center }
.wall .poster:nth-child(3n + 1) { rotate: -0.7deg }
.wall .poster:nth-child(3n) { rotate: 0.6deg }
.wall .poster:is(:hover, :focus-within) { rotate: 0deg; outline-color: var(--string) }
.wall .title a { color: inherit; font-weight: inherit; text-decoration: none }
.wall .title a::after { content: ""; position: absolute; inset: 0 }
.wall footer { display: flex; gap: 0.5rem; justify-content: space-between; padding-top: 0.6rem; border-top: 1px solid var(--paper-edge); text-align: start }
.wall footer strong { flex: none; color: var(--paper-ink) }
.stamp { position: absolute; inset: 1.3rem 0 auto; width: fit-content; margin-inline: auto; padding: 0.15em 0.7em; border: 4px double; border-radius: 4px; background: var(--paper); font: 800 1.3rem/1.2 var(--font-heading); letter-spacing: 0.1em; text-transform: uppercase; rotate: -7deg }

/* A poster's own screen */
.poster-layout { display: grid; grid-template-columns: 21rem minmax(0, 1fr); gap: 2rem 2.5rem; align-items: start }
.full-size { gap: 1rem; padding: 1.75rem 1.5rem 1.5rem }
.full-size .masthead { font-size: 2.4rem }
.full-size .title { font-size: 1.4rem }
.full-size .reward { padding-top: 0.75rem; border-top: 1px solid var(--paper-edge); font-size: 1.05rem }
.full-size .stamp { top: 1.6rem; font-size: 1.6rem }
.typed { white-space: pre-line; overflow-wrap: anywhere }
.description { text-align: start }
.facts { display: flex; flex-wrap: wrap; gap: 0.25rem 1rem; padding: 0; list-style: none; font-size: 0.9rem }
.facts li { display: flex; gap: 0.35rem; align-items: center; margin: 0; overflow-wrap: anywhere }
.poster .facts, .centered { justify-content: center }

/* Photos */
.photo { display: block; width: 100%; max-height: 22rem; border: 1px solid var(--paper-edge); object-fit: cover }
.wall .photo { height: 9rem }
.no-photo { display: grid; place-items: center; background: repeating-linear-gradient(-45deg, var(--cork) 0 1px, transparent 1px 6px); color: var(--twine) }
.no-photo svg { width: 4.5rem; height: 4.5rem; stroke-width: 1 }
.enlarge { width: 100%; height: auto; margin: 0; padding: 0; cursor: zoom-in }
.photo-dialog { width: 60rem }
.photo-dialog .frame { height: 70dvh; margin-bottom: 1rem }
.photo-picker { padding: 0.75rem; border: 1px dashed var(--twine); border-radius: var(--radius) }

/* Tips. Each step along a trail adds a rail beside the tip. */
.tips { gap: 2rem }
.thread { --indent: 1.5rem; padding: 0; margin-top: -0.75rem; list-style: none }
.thread > li {
  margin: 0;
  padding: 0.75rem 0 0 calc(var(--depth) * var(--indent));
  background: repeating-linear-gradient(to right, var(--paper-edge) 0 2px, transparent 2px var(--indent))
    calc(var(--indent) / 2) 0 / calc(var(--depth) * var(--indent)) no-repeat;
}
.tip { display: grid; gap: 0.5rem; padding: 0.875rem 1rem; border: 1px solid var(--border); border-radius: var(--radius); background: var(--card); scroll-margin: 6rem }
.tip > header, .tip > footer { display: flex; flex-wrap: wrap; gap: 0.25rem 0.5rem; align-items: center; overflow-wrap: anywhere }
.tip > footer:empty, .facts:empty { display: none }
.tip .facts { font-weight: 600 }
.tip > .tip-form { margin-top: 0.25rem; padding-top: 0.75rem; border-top: 1px dashed var(--paper-edge) }
.pin { display: inline-grid; flex: none; place-items: center; min-width: 1.6rem; height: 1.6rem; border: 2px solid var(--paper-edge); border-radius: 1rem; background: var(--paper); font-size: 0.78rem; font-weight: 700 }
.reply { padding-inline-start: 0.75rem; border-inline-start: 3px solid var(--paper-edge); color: var(--muted-foreground); font-size: 0.92rem }
.locked { display: inline-flex; gap: 0.25rem; align-items: center }

/* A trail is a red string through its tips' pins. */
.pin.on-trail { border-color: var(--string); background: var(--string); color: var(--paper) }
.trail { padding: 0; list-style: none }
.trail > li { display: flex; gap: 0.75rem; margin: 0; overflow-wrap: anywhere }
.trail > li:not(:last-child) { padding-bottom: 1rem; background: linear-gradient(var(--string) 0 0) calc(0.8rem - 1.5px) 0 / 3px 100% no-repeat }
.trail > li > div { display: grid; gap: 0.2rem }
.trail .facts { font-weight: 600 }
.shares { display: grid; grid-template-columns: repeat(auto-fill, minmax(min(11.5rem, 48%), 1fr)); gap: 0.5rem; padding: 0; list-style: none }
.shares > li { display: flex; gap: 0.6rem; margin: 0; padding: 0.6rem 0.7rem; border: 1px dashed var(--paper-edge); border-radius: var(--radius); background: var(--paper); overflow-wrap: anywhere }
.shares div { display: grid; align-content: start; justify-items: start }
.shares strong { font: 700 1.25rem/1.3 var(--font-heading) }
.shares small { color: var(--muted-foreground); font-size: 0.78rem }
.thanks { padding: 0.75rem 1rem; border-radius: var(--radius); background: var(--success-soft); font-style: italic }
.mark-dialog { width: 42rem }
.mark-dialog h2 { outline: none }
#winning-trail { scroll-margin: 5rem }

/* The map of trails. Its pins are placed by their middles. */
.corkboard {
  position: relative;
  max-height: 24rem;
  overflow: auto;
  border: 1px solid var(--paper-edge);
  border-radius: var(--radius);
  background: radial-gradient(var(--paper-edge) 1px, transparent 1px) 0 0 / 12px 12px local var(--cork);
}
.corkboard > svg { display: block; max-width: none }
.corkboard > svg path { fill: none; stroke: var(--twine); stroke-width: 2; stroke-linejoin: round }
.corkboard > svg .on-trail { stroke: var(--string); stroke-width: 4 }
.corkboard .origin { position: absolute; display: grid; place-items: center; width: 30px; height: 38px; background: var(--paper); box-shadow: 0 1px 3px #0006; translate: -50% -50% }
.corkboard button { position: absolute; display: grid; gap: 0; justify-items: center; width: 84px; padding: 0; background: none; opacity: 1; translate: -50% -16px }
.corkboard .pin { min-width: 32px; height: 32px; box-shadow: 0 1px 3px #0006; font-size: 0.9rem }
.corkboard :is([aria-pressed=true], :enabled:hover) .pin { outline: 2px solid var(--string); outline-offset: 1px }
.corkboard .name { max-width: 84px; margin-top: 2px; overflow: hidden; color: var(--paper-ink); font-size: 0.75rem; text-overflow: ellipsis; white-space: nowrap }

@media (max-width: 56rem) {
  .thread { --indent: 0.6rem }
  .poster-layout { grid-template-columns: minmax(0, 1fr) }
}

/* Rewards and finders */
.rewards > :not(hgroup) { margin-block: 1.25rem 0 }
.finder { display: flex; gap: 0.6rem; align-items: center; overflow-wrap: anywhere }
.other-party { display: grid; overflow-wrap: anywhere }
.payment-buttons { display: flex; gap: 0.25rem; justify-content: end }

/* News */
.bell { position: relative; display: grid }
.bell .count { position: absolute; inset: -0.5rem -0.35rem auto auto; min-width: 1rem; padding-inline: 0.2rem; border-radius: 1rem; background: var(--primary); color: var(--primary-foreground); font-size: 0.68rem; line-height: 1rem; text-align: center }
.news { display: grid; gap: 0.5rem; padding: 0; list-style: none }
.news li { position: relative; display: flex; gap: 0.75rem; align-items: center; margin: 0; padding: 0.75rem 1rem; border: 1px solid var(--border); border-radius: var(--radius); background: var(--card); overflow-wrap: anywhere }
.news li:is(.new, :hover) { border-color: var(--string) }
.news div { display: grid; flex: 1 }
.news a { color: inherit; font-weight: 600; text-decoration: none }
.news a::after { content: ""; position: absolute; inset: 0 }

/* Signing in */
.welcome { display: flex; flex-wrap: wrap; gap: 2rem 4rem; place-content: center; align-items: center; min-height: 100dvh; padding: 2rem 1rem }
.welcome .poster { width: min(26rem, 100%); padding: 2.5rem 2rem; rotate: -1.5deg }
.welcome .masthead { font-size: clamp(2rem, 11vw, 3.4rem) }
.welcome .title { color: var(--string); font-size: 1.6rem }
.welcome ol { display: grid; gap: 0.8rem; padding: 0; list-style: none; font-size: 1.05rem }
.welcome .sign-in { margin: 0 }
.sign-in { width: 100%; max-width: 24rem; margin-inline: auto }
.signed-out { visibility: hidden }
.sign-in-again { width: 26rem; border: 0; background: none; box-shadow: none }
.sign-in-again[open] { display: grid; gap: 1rem }
.sign-in-again > .row { order: -1 }
.sign-in-again::backdrop { background: var(--background) }
fieldset[name=code] { display: contents }
