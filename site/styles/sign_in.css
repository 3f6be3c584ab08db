/* Signing in */
.welcome {
  display: flex;
  flex-wrap: wrap;
  gap: 2rem 4rem;
  place-content: center;
  align-items: center;
  min-height: 100dvh;
  padding: 2rem 1rem;
}
.welcome .poster { width: min(26rem, 100%); padding: 2.5rem 2rem; rotate: -1.5deg }
.welcome .masthead { font-size: clamp(2rem, 11vw, 3.4rem) }
.welcome .title { color: var(--string); font-size: 1.6rem }
.welcome ol { display: grid; gap: 0.8rem; padding: 0; list-style: none; font-size: 1.05rem }
.welcome .sign-in { margin: 0 }
.sign-in { width: 100%; max-width: 24rem; margin-inline: auto }
.signed-out { visibility: hidden }
.sign-in-again { width: 26rem; border: 0; background: none; box-shadow: none }
.sign-in-again[open] { display: grid; gap: 1rem }
.sign-in-again > .row { order: -1 }
.sign-in-again::backdrop { background: var(--background) }
fieldset[name=code] { display: contents }
