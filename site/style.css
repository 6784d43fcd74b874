@import "stet/look";

/* The red is that of Saperavi wine. The build works out the other colors from it. */
@palette { color: #8c2140; gray: warm }

:root {
  --font-heading: "Iowan Old Style", "Palatino Linotype", Palatino, Georgia, "Noto Serif", serif;
  --radius: 10px;
}

/* The frame */
.brand { font-family: var(--font-heading) }
.account-link { display: flex; align-items: center; gap: .5rem; color: inherit; text-decoration: none }
.field-pair { display: grid; grid-template-columns: repeat(auto-fit, minmax(10rem, 1fr)); gap: 1rem }

/* Signing in */
.sign-in { width: 100%; max-width: 24rem; margin-inline: auto }
.signed-out { visibility: hidden }
.sign-in-again { width: 26rem; border: 0; background: none; box-shadow: none }
.sign-in-again[open] { display: grid; gap: 1rem }
.sign-in-again > .row { order: -1 }
.sign-in-again::backdrop { background: var(--background) }
fieldset[name=code] { display: contents }

/* A song */
.song-notes { white-space: pre-wrap; overflow-wrap: anywhere; max-width: 42rem; line-height: 1.7 }
h1 [lang=ka] { color: var(--muted-foreground); font-weight: 400; font-size: .8em }

/* Green always means steady, amber means learning, and red means that a voice is lacking. */
:root {
  --steady: light-dark(#1f5c42, #9bdcbb);
  --steady-fill: light-dark(#e0f0e6, #1b3529);
  --learning: light-dark(#7a4a00, #f6cd85);
  --learning-fill: light-dark(#fdeecd, #3f2f12);
  --lacking: light-dark(#9c1f35, #ffb3be);
  --lacking-fill: light-dark(#fbe7e9, #431c23);
}

.standing {
  display: inline-flex; align-items: center; gap: .35em;
  padding: .2em .7em; border-radius: 1em;
  color: var(--muted-foreground); font-size: .875rem; font-weight: 500; white-space: nowrap;
}
.standing[data-standing=steady] { color: var(--steady); background: var(--steady-fill) }
.standing[data-standing=learning] { color: var(--learning); background: var(--learning-fill) }
.standing[data-standing=lacking] { color: var(--lacking); background: var(--lacking-fill) }
.cover { display: inline-flex; flex-wrap: wrap; gap: .25rem }
.standing-menu { padding-inline: 0 }
.my-part { display: inline-flex; align-items: center; gap: .125rem }
.my-part .ask { color: var(--muted-foreground); font-weight: 400 }

.song-link { display: grid }
.song-link a { font-family: var(--font-heading); font-size: 1.05rem; font-weight: 600; color: inherit; text-decoration: none }
.song-link a:hover { text-decoration: underline }
.song-link small { color: var(--muted-foreground); font-weight: 400 }

.voice-cards { display: grid; grid-template-columns: repeat(auto-fit, minmax(15rem, 1fr)); gap: 1rem }
.voice-card { display: grid; gap: .75rem; align-content: start; justify-items: start }

.account-name { display: inline-flex; flex-wrap: wrap; align-items: center; gap: .25rem .6rem }
.settings { max-width: 30rem }

/* Rehearsals */
.day-tile {
  display: grid; flex: none; place-content: center; text-align: center; line-height: 1.1;
  width: 3.25rem; height: 3.25rem; border-radius: var(--radius);
  color: var(--primary-text); background: color-mix(in oklab, var(--primary) 10%, var(--background));
}
.day-tile small { color: inherit; font-size: .7rem; font-weight: 600; letter-spacing: .06em; text-transform: uppercase }
.day-tile strong { font-family: var(--font-heading); font-size: 1.4rem }
.rehearsal-words { display: grid; flex: 1 1 12rem; gap: .125rem; overflow-wrap: anywhere }
.rehearsals h3 .badge { font-family: var(--font-sans); vertical-align: middle }
.canceled .day-tile { color: var(--muted-foreground); background: var(--muted); text-decoration: line-through }
.answer .yes[aria-pressed=true] { color: var(--steady); background: var(--steady-fill) }
.answer .no[aria-pressed=true] { color: var(--lacking); background: var(--lacking-fill) }
