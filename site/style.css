@import "stet/look";
@import "./styles/posters.css";
@import "./styles/trails.css";
@import "./styles/lists.css";
@import "./styles/sign_in.css";

/* The build works out the page's colors from this one. `stet doc PAGE-PARTS.look` has the other settings, and the classes. */
@palette { color: #a8321f; gray: warm }

:root {
  --font-heading: Rockwell, "Rockwell Nova", "Roboto Slab", "DejaVu Serif", Georgia, serif;
  --font-size: 15px;
  --radius: 6px;
  --wall: light-dark(#f7f1e6, #191512);
  --secondary: light-dark(#f1e7d5, #322a22);
  --paper: light-dark(#fffaeb, #2c251c);
  --paper-edge: light-dark(#d9c7a0, #574932);
  --paper-ink: light-dark(#35251a, #f1e4c9);
  --cork: light-dark(#eee0c3, #241e16);
  --twine: light-dark(#a08b63, #7d6b4c);
  --string: light-dark(#b8321c, #f0836b);
  --credit: light-dark(#1d5a9e, #8dbcf2);
}

body { background: var(--wall) }
bdi, dialog h2 { overflow-wrap: anywhere }
.brand { font-family: var(--font-heading); letter-spacing: 0.1em; text-transform: uppercase }
.account-menu .wide-only { max-width: 12rem; overflow: hidden; text-overflow: ellipsis }

/* These space their parts with a gap. */
:where(.poster, .tip, .trail div, .chosen-tip div, .mark-dialog form) > :where(:not(dialog)) { margin-block: 0 }

/* Forms */
form.card, .tip-form, p.alert { max-width: none }
.pair {
  display: grid;
  grid-template-columns: repeat(auto-fit, minmax(9rem, 1fr));
  gap: 1rem;
  align-items: start;
}
.input.amount { max-width: 9rem }
