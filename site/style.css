@import "stet/look";

/* The red is that of Saperavi wine. The build works out the other colors from it. */
@palette { color: #8c2140; gray: warm }

:root {
  --font-heading: "Iowan Old Style", "Palatino Linotype", Palatino, Georgia, "Noto Serif", serif;
  --font-size: 15px;
  --radius: 10px;
}

h1, h2, dialog, .toast { overflow-wrap: anywhere }
h2 { font-family: var(--font-heading); font-size: 1.3rem }
main.flow section { border-top-color: var(--border) }
:is(h2, h3, td, .steady-in) a { color: inherit; text-decoration-color: var(--border) }
:is(h2, h3, td, .steady-in) a:hover { text-decoration-color: currentColor }

/* These space what's in them with a gap. */
:is(.rehearsal-words, .trio-card, .learning-card, .shortage) > * { margin: 0 }

/* The frame */
.brand { font-family: var(--font-heading) }
.account-link { display: flex; align-items: center; gap: .5rem; color: inherit; text-decoration: none }
p.empty { max-width: none; padding: 1.75rem 1rem; border: 1px dashed var(--border); border-radius: var(--radius) }
.error-page { display: grid; justify-items: center; gap: 1rem; padding: 4rem 1rem; text-align: center }
.field-pair { display: grid; grid-template-columns: repeat(auto-fit, minmax(10rem, 1fr)); gap: 1rem }

/* Signing in */
.sign-in { width: calc(100% - 2rem); max-width: 24rem; margin-inline: auto }
.signed-out { visibility: hidden }
.sign-in-again { width: 26rem; border: 0; background: none; box-shadow: none }
.sign-in-again[open] { display: grid; gap: 1rem }
.sign-in-again > .row { order: -1 }
.sign-in-again::backdrop { background: var(--background) }
fieldset[name=code] { display: contents }

/* A song */
.song-notes { white-space: pre-wrap; overflow-wrap: anywhere; max-width: 42rem; line-height: 1.7 }
h1 [lang=ka] { color: var(--muted-foreground); font-weight: 400; font-size: .8em }

/* Green always means steady, amber means learning, and red means that a voice is lacking. */
:root {
  --steady: light-dark(#1f5c42, #9bdcbb);
  --steady-fill: light-dark(#e0f0e6, #1b3529);
  --learning: light-dark(#7a4a00, #f6cd85);
  --learning-fill: light-dark(#fdeecd, #3f2f12);
  --lacking: light-dark(#9c1f35, #ffb3be);
  --lacking-fill: light-dark(#fbe7e9, #431c23);
}

.standing {
  display: inline-flex; align-items: center; gap: .35em;
  padding: .2em .7em; border-radius: 1em;
  color: var(--muted-foreground); font-size: .875rem; font-weight: 500; white-space: nowrap;
}
.standing[data-standing=steady] { color: var(--steady); background: var(--steady-fill) }
.standing[data-standing=learning] { color: var(--learning); background: var(--learning-fill) }
.standing[data-standing=lacking] { color: var(--lacking); background: var(--lacking-fill) }
.cover { display: inline-flex; flex-wrap: wrap; gap: .25rem }
.standing-menu { padding-inline: 0; border-radius: 1em }
.standing-menu [data-standing=not_started], .my-part .ask { border: 1px dashed color-mix(in oklab, var(--muted-foreground) 45%, transparent) }
.my-part { display: inline-flex; align-items: center; gap: .125rem }
.my-part .ask { border-radius: 1em; color: var(--muted-foreground); font-weight: 400 }

/* On a phone, each row is a card with its three voices side by side. */
@media (max-width: 40rem) {
  .voice-table tbody tr { display: grid; grid-template-columns: repeat(3, 1fr); column-gap: .25rem }
  .voice-table tbody td:first-child { grid-column: 1 / -1 }
  .voice-table tbody tr::before, .voice-table tbody tr::after, .voice-table .standing svg { display: none }
}

.singer-link { overflow-wrap: anywhere }
.song-link { display: grid }
.song-link a { font-family: var(--font-heading); font-size: 1.05rem; font-weight: 600; color: inherit; text-decoration: none }
.song-link a:hover { text-decoration: underline }
.song-link small { color: var(--muted-foreground); font-weight: 400 }

.voice-cards { display: grid; grid-template-columns: repeat(auto-fit, minmax(15rem, 1fr)); gap: 1rem }
.voice-card { display: flex; flex-wrap: wrap; align-items: center; justify-content: space-between; gap: .5rem 1rem }
.voice-card > * { margin: 0 }

.account-name { display: inline-flex; flex-wrap: wrap; align-items: center; gap: .25rem .6rem }
.account-name small { display: block; color: var(--muted-foreground); font-weight: 400 }
.settings { max-width: 30rem }

/* Rehearsals */
.day-tile {
  display: grid; flex: none; place-content: center; text-align: center; line-height: 1.1;
  width: 3.25rem; height: 3.25rem; border-radius: var(--radius);
  color: var(--primary-text); background: color-mix(in oklab, var(--primary) 10%, var(--background));
}
.day-tile small { color: inherit; font-size: .7rem; font-weight: 600; letter-spacing: .06em; text-transform: uppercase }
.day-tile strong { font-family: var(--font-heading); font-size: 1.4rem }
.rehearsal-words { display: grid; flex: 1 1 12rem; gap: .125rem; overflow-wrap: anywhere }
input.zone { width: 100% }
.timing { font-family: var(--font-sans); vertical-align: middle }
.rehearsals > li { gap: .75rem 1rem }
.canceled .day-tile { color: var(--muted-foreground); background: var(--muted); text-decoration: line-through }
@media (max-width: 40rem) {
  :is(.rehearsals, .next-rehearsal) .answer { flex: 1 1 auto }
}
.answer [data-attendance=coming][aria-pressed=true] { color: var(--steady); background: var(--steady-fill) }
.answer [data-attendance=away][aria-pressed=true] { color: var(--lacking); background: var(--lacking-fill) }

/* The teacher's board */
@media (max-width: 40rem) {
  .stats { grid-template-columns: repeat(4, auto); gap: .75rem }
  .stats dt { font-size: .75rem }
  .stats dd { font-size: 1.25rem }
}
.board-header { display: flex; flex-wrap: nowrap; align-items: center; gap: 1rem }
.lacking { color: var(--lacking) }

.cards-notice { margin-bottom: 1.5rem }
.cards-panel { display: grid; gap: 2rem; align-items: start }
@media (min-width: 60rem) {
  .cards-panel { grid-template-columns: 1fr 19rem }
  .shortages { order: 1 }
}
.cards-by-song { display: grid; gap: 2rem }
.song-trios, .shortages { display: grid; gap: .75rem }
.song-trios h2 a { color: inherit; text-decoration: none }
.song-trios h2 small { margin-inline-start: .25rem; font-family: var(--font-sans); font-weight: 400; color: var(--muted-foreground) }
.trio-cards { display: grid; grid-template-columns: repeat(auto-fill, minmax(min(19rem, 100%), 1fr)); gap: 1rem }
.trio-card { display: grid; grid-template-rows: 1fr; gap: .5rem; padding: .75rem }
.trio-card footer { display: flex; flex-wrap: wrap; align-items: center; gap: .5rem; padding-inline-start: .625rem }

/* A trio is drawn as a score is, with the top voice above and the bass below. */
.stave { display: grid; gap: 0; align-content: start; margin: 0 }
.stave > div { display: grid; grid-template-columns: 4rem minmax(0, 1fr); align-items: baseline; padding: .45rem .625rem; border-radius: calc(var(--radius) - 2px) }
.stave dt { color: var(--muted-foreground); font-size: .72rem; font-weight: 600; letter-spacing: .06em; text-transform: uppercase }
.stave dd { display: flex; flex-wrap: wrap; align-items: baseline; gap: 0 .5rem; margin: 0; overflow-wrap: anywhere }
.stave strong { color: var(--steady); font-weight: 600 }
.stave small { color: var(--muted-foreground) }
.stave .learner { background: var(--learning-fill) }
.stave .learner :is(dt, strong, small) { color: var(--learning) }

.shortage { display: grid; gap: .125rem; padding: .75rem 1rem; border-radius: var(--radius); background: color-mix(in oklab, var(--lacking-fill) 55%, var(--background)); overflow-wrap: anywhere }
.shortage .lacking { margin-top: .375rem; font-weight: 600 }
.shortage .muted { font-size: .875rem }
.all-supported { display: flex; gap: .5rem; align-items: center; color: var(--steady) }

.roll { display: grid; grid-template-columns: repeat(auto-fill, minmax(min(20rem, 100%), 1fr)); gap: 0 3rem; padding: 0; list-style: none }
.roll li { display: flex; flex-wrap: wrap; align-items: center; align-content: center; gap: .25rem .75rem; min-height: 3.5rem; margin: 0; padding-block: .375rem; border-bottom: 1px solid var(--border) }
/* The buttons move down to keep an address whole, if that's enough. */
.roll li > div { display: grid; grid-template-columns: 100%; flex: 1 1 min-content; max-width: calc(100% - 3.5rem); overflow-wrap: break-word }
.roll .answer { margin-inline-start: auto }
.roll small { color: var(--muted-foreground) }

/* The running order */
.order { display: grid; grid-template-columns: 100%; gap: 1.25rem; overflow-wrap: anywhere }
.order > header { display: flex; flex-wrap: wrap; align-items: center; justify-content: space-between; gap: .5rem 1rem }
:is(.order, .order > header, .round, .slot, .slot header) > :where(:not(dialog)) { margin: 0 }
.repair {
  display: flex; align-items: center; justify-content: space-between; gap: .5rem; max-width: none;
  padding: .5rem .5rem .5rem 1rem; border-radius: var(--radius);
  color: var(--lacking); background: var(--lacking-fill); font-weight: 500;
}
.round { display: grid; gap: .5rem }
.round .next { color: var(--primary-foreground); background: var(--primary) }
.round .trio-cards { gap: .5rem 1rem }
.slot { display: grid; gap: .25rem; align-content: start; padding: .625rem .75rem }
.slot header { display: flex; flex-wrap: nowrap; align-items: center; justify-content: space-between; gap: .5rem; min-height: 2.25rem; padding-inline-start: .625rem }
.slot header > :not(h3) { flex: none }
.slot header .row { --gap: .25rem }
.slot header button { padding-inline: .5rem }
.slot h3 small { color: var(--muted-foreground); font-weight: 400 }
.slot .stave > div { padding-block: .25rem }
.slot .lacking { padding-inline: .625rem; font-weight: 600 }
.slot.broken { border-color: var(--lacking) }
.slot.sung { background: var(--muted); box-shadow: none }
.empty-room { display: grid; place-content: center; max-width: none; margin: 0; padding: .25rem; border: 1px dashed var(--border); border-radius: var(--radius); color: var(--muted-foreground); font-size: .875rem }
.move-dialog .place { display: grid; grid-template-columns: 1fr 1fr; gap: 1rem }
/* It has room for a slot, so that the buttons stay under a thumb as the choice changes. */
.move-dialog .preview { display: grid; gap: .375rem; align-content: start; min-height: 5.75rem }
.move-dialog p { margin: 0 }
.move-dialog .lacking { font-weight: 600 }
.slot-summary { display: grid; max-width: none; padding: .5rem .75rem; border-radius: calc(var(--radius) - 2px); background: var(--learning-fill) }
.slot-summary :is(strong, small) { color: var(--learning) }
.my-slots { display: grid; flex: 1 1 100%; gap: .25rem; margin: 0; padding: 0; list-style: none; overflow-wrap: anywhere }
.my-slots li { display: flex; flex-wrap: wrap; gap: 0 .75rem; margin: 0; padding: .375rem .625rem; border-radius: calc(var(--radius) - 2px); color: var(--steady); background: var(--steady-fill) }
.my-slots .learner { color: var(--learning); background: var(--learning-fill) }

/* Turns */
.trio-card footer > div { display: grid; flex: 1 }
.trio-card footer small, .progress small { color: var(--muted-foreground) }
.progress { display: inline-flex; align-items: center; gap: .5rem }
.dots { display: inline-flex; gap: .2rem }
.dots i { width: .65rem; height: .65rem; border: 1.5px solid var(--learning); border-radius: 50% }
.dots [data-outcome=held] { border-color: var(--steady); background: var(--steady) }
.looks-ready button { background: var(--card) }
.looks-ready {
  display: flex; flex-wrap: wrap; align-items: center; justify-content: space-between; gap: .5rem;
  padding: .375rem .375rem .375rem .625rem; border-radius: calc(var(--radius) - 2px);
  color: var(--steady); background: var(--steady-fill); font-size: .875rem; font-weight: 500;
}

.turn-dialog .stave > div { align-items: center; min-height: 3rem }
.turn-dialog .stave dd { align-items: center; gap: .375rem }
.choice { flex-shrink: 1; height: auto; padding-block: .125rem; white-space: normal; text-align: start }
.choice[aria-pressed=true] { color: var(--background); background: var(--steady) }

.turns li > div, .turns small { overflow-wrap: anywhere; white-space: normal }
.turn-title { font-weight: 500 }
.turns q, .latest-note { display: block; margin-top: .25rem; font-family: var(--font-heading); font-style: italic; white-space: pre-line }
.outcome { display: inline-flex; align-items: center; gap: .3em; color: var(--learning); font-size: .875rem; font-weight: 600; white-space: nowrap }
.outcome[data-outcome=held] { color: var(--steady) }

/* The first screen */
.next-rehearsal { display: flex; flex-wrap: wrap; align-items: center; gap: 1rem }
.next-rehearsal .rehearsal-words > small { color: var(--primary-text); font-size: .72rem; font-weight: 600; letter-spacing: .06em; text-transform: uppercase }
.learning-cards { display: grid; grid-template-columns: repeat(auto-fill, minmax(14rem, 1fr)); gap: 1rem }
.learning-card h3 { font-family: var(--font-heading); font-size: 1.15rem }
.steady-in li { align-items: center }
.learning-card { display: grid; gap: .5rem; align-content: start; justify-items: start; overflow-wrap: anywhere }

.first-steps { display: grid; grid-template-columns: repeat(auto-fit, minmax(15rem, 1fr)); gap: 1rem; padding: 0; list-style: none; counter-reset: step }
.first-steps li { display: grid; gap: .375rem; align-content: start; margin: 0; counter-increment: step }
.first-steps li > * { margin: 0 }
.first-steps h2 a { color: var(--primary-text); text-decoration-color: currentColor }
.first-steps li::before { content: counter(step); color: var(--muted-foreground); font: 2.25rem/1 var(--font-heading) }
