@import "stet/look";

/* The build works out the page's colors from this one, which is the green of Nigeria's flag. */
@palette { color: #008751; gray: warm }

:root { --radius: 0.625rem; --deep-green: #06382a; --gold: #f4c653 }

/* Signing in */
.entrance { display: grid; grid-template-columns: 1fr 1fr; min-height: 100dvh }
.entrance > aside {
  display: grid; align-content: space-between; gap: 1.5rem; padding: clamp(1.5rem, 5vw, 4rem);
  background: var(--deep-green); color: white;
}
.entrance .brand { display: flex; align-items: center; gap: 0.6rem; font-size: 1.25rem; font-weight: 650; color: inherit }
.entrance .brand svg { width: 2rem; height: 2rem; color: var(--gold) }
.entrance .motto { max-width: 16em; font-size: clamp(1.2rem, 3.2vw, 2.6rem); font-weight: 600; line-height: 1.2 }
.entrance > main { place-self: center; width: min(100%, 27rem); padding: 1.5rem }
.sign-in { width: 100%; max-width: 24rem; margin-inline: auto }
.signed-out { visibility: hidden }
.sign-in-again { width: 26rem; border: 0; background: none; box-shadow: none }
.sign-in-again[open] { display: grid; gap: 1rem }
.sign-in-again > .row { order: -1 }
.sign-in-again::backdrop { background: var(--background) }
fieldset[name=code] { display: contents }

@media (width < 48rem) {
  .entrance { grid-template-columns: 1fr; grid-template-rows: auto 1fr }
  .entrance > main { align-self: start }
}

/* The frame */
.me { flex-wrap: nowrap; justify-content: space-between }
.me > a { display: flex; align-items: center; gap: 0.6rem; min-width: 0; color: inherit; text-decoration: none; line-height: 1.25 }
.me small { display: block; color: var(--muted-foreground) }
.short-form { max-width: 28rem }
