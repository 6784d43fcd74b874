@import "stet/look";

/* The red is that of Saperavi wine. The build works out the other colors from it. */
@palette { color: #8c2140; gray: warm }

:root {
  --font-heading: "Iowan Old Style", "Palatino Linotype", Palatino, Georgia, "Noto Serif", serif;
  --radius: 10px;
}

/* The frame */
.brand { font-family: var(--font-heading) }
.account-link { display: flex; align-items: center; gap: .5rem; color: inherit; text-decoration: none }
.field-pair { display: grid; grid-template-columns: repeat(auto-fit, minmax(10rem, 1fr)); gap: 1rem }

/* Signing in */
.sign-in { width: 100%; max-width: 24rem; margin-inline: auto }
.signed-out { visibility: hidden }
.sign-in-again { width: 26rem; border: 0; background: none; box-shadow: none }
.sign-in-again[open] { display: grid; gap: 1rem }
.sign-in-again > .row { order: -1 }
.sign-in-again::backdrop { background: var(--background) }
fieldset[name=code] { display: contents }

/* A song */
.song-notes { white-space: pre-wrap; overflow-wrap: anywhere; max-width: 42rem; line-height: 1.7 }
h1 [lang=ka] { color: var(--muted-foreground); font-weight: 400; font-size: .8em }
