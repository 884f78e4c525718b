@import "stet/look";

/* The look of a family album: warm paper, a wine-red cover, candle gold, and a bookish serif. */
@palette { color: #9b2c45; gray: warm }

:root {
  --font-size: 17px;
  --spacing: 4.5px;
  --radius: 10px;
  --font-heading: "Iowan Old Style", "Palatino Linotype", Palatino, Georgia, "Noto Serif", serif;
  --background: light-dark(#fbf7f0, #1a1514);
  --paper: light-dark(#fffdf8, #251f1d);
  --gold: #e9b44c;
  --shadow: 0 1px 2px #3b1d1012, 0 10px 28px -14px #3b1d1040;
}

.brand { font-family: var(--font-heading) }
h2, h2 label { font: 600 1.35rem/1.25 var(--font-heading) }
.flow section { border-top: 1px solid var(--border) }

/* These boxes space what's in them by their gaps. */
:is(.banner, .own-riddle > div, .relative > div, .prose, .letter, .riddle-heading, .page, .cover, .chapter > div, form.card) > * { margin-block: 0 }

/* Any name, title or answer may be one long word. */
:is(h1, h2, h3, p, li, figcaption), .page-turns a, .field-error, .toast-list { overflow-wrap: anywhere }
.badge { max-width: 100%; white-space: normal; overflow-wrap: anywhere }
button:has(> .badge) { max-width: 100% }

p.alert, p.empty { max-width: none }
.banner + p.empty { padding-block: .75rem }
.badge.large { padding: .3em .9em; font-size: 1rem }
.inline-form > div, .inline-form > select { flex: 0 1 12rem }
.list > .newcomer { flex-wrap: wrap }
.newcomer > form { flex: 0 1 26rem; justify-content: end }
.newcomer select { flex: 1 1 7rem }

.relative { display: flex; gap: .75rem; align-items: start; min-width: 0 }
.relative > div { min-width: 0; overflow-wrap: anywhere }
.relative .row { --gap: .1rem .5rem }
.seat { display: grid; gap: .35rem; justify-items: end }
.contact { display: flex; gap: .35rem; align-items: baseline }
.contact svg { flex: none; translate: 0 .15em; color: var(--primary-text) }

.columns.top { align-items: start }
.branches { display: grid; gap: 1.25rem; align-items: start; grid-template-columns: repeat(auto-fill, minmax(min(19rem, 100%), 1fr)) }

.banner {
  display: grid;
  gap: .75rem;
  justify-items: center;
  padding: clamp(1.75rem, 5vw, 3rem) clamp(1rem, 4vw, 3rem);
  border-radius: 18px;
  background: radial-gradient(90% 90% at 50% 110%, #c2583f99, transparent), linear-gradient(#4a1226, #7a2038);
  color: #fdf1dc;
  text-align: center;
  box-shadow: var(--shadow);
}
.banner h1 { font-size: clamp(1.9rem, 5.5vw, 3.1rem); font-weight: 500; line-height: 1.1; text-wrap: balance }
.banner > svg { width: 3rem; height: 3rem; color: var(--gold) }
.banner > button { background: #fdf1dc26; color: inherit }
.banner h2 { font-size: 1.9rem; font-weight: 500 }
.banner .gold { border-color: transparent; background: var(--gold); color: #3a0e1e }
.banner :focus-visible { outline-color: var(--gold) }

.next-day { text-wrap: balance }
.zone-field input { width: 100% }

.manuscript { max-width: none }
.story-field { min-height: 19rem }
.clue-field { display: flex; gap: .25rem; align-items: end }
.clue-field > div { flex: 1 }

.eyebrow { color: var(--muted-foreground); font-size: .78rem; font-weight: 600; letter-spacing: .09em; text-transform: uppercase }
.question { font-family: var(--font-heading); font-size: 1.4rem; line-height: 1.3; overflow-wrap: anywhere; white-space: pre-line }
.prose { display: grid; gap: .8em; overflow-wrap: anywhere; white-space: pre-line }
.clues { display: grid; gap: .5rem; margin: 0; padding: 0; list-style: none }
.clues > li { padding: .6rem .9rem; border-inline-start: 3px solid var(--gold); border-radius: 4px; background: color-mix(in srgb, var(--gold) 12%, transparent); overflow-wrap: anywhere; white-space: pre-line }
.clues small { display: block; color: var(--muted-foreground) }

/* A photo is shown as a print with a white edge. */
img.print { place-self: center; max-width: 100%; max-height: 26rem; padding: .5rem; background: #fff; box-shadow: var(--shadow), 0 0 0 1px #3b1d1014; rotate: -1deg }
img.thumbnail { flex: none; width: clamp(3.5rem, 12vw, 5.5rem); aspect-ratio: 1; border-radius: 6px; object-fit: cover }

.faces { display: flex; flex: none }
.faces > * { outline: 2px solid var(--background) }
.faces > * + * { margin-inline-start: -.3rem }

.own-riddle { display: flex; flex-wrap: wrap; gap: 1rem 1.25rem; align-items: center }
.own-riddle > svg { width: 2.5rem; height: 2.5rem; color: var(--primary-text); stroke-width: 1.25 }
.own-riddle > div { display: grid; gap: .15rem; flex: 1 1 14rem; min-width: 0 }
.own-riddle.sealed { border-color: var(--gold); background: color-mix(in srgb, var(--gold) 14%, var(--paper)); box-shadow: var(--shadow) }

.checklist { display: grid; gap: .6rem; margin: 0; padding: 0; list-style: none }
.checklist li { display: flex; gap: .6rem; align-items: center }
.checklist svg { flex: none; color: var(--muted-foreground) }
.checklist .done, .checklist .done a { color: var(--muted-foreground); text-decoration: none }
.checklist .done svg { color: var(--primary-text) }

.at-work small, .needs-you :is(a, small), .newcomer small { white-space: normal }

.welcome { display: flex; flex-wrap: wrap; gap: 1.5rem; margin-top: min(8vh, 5vw) }
.welcome .banner { flex: 3 1 18rem; align-content: center }
.sign-in { flex: 2 1 19rem; width: 100% }
main.flow.narrow:has(.welcome) { max-width: 64rem }
.signed-out { visibility: hidden }
.sign-in-again { width: 26rem; border: 0; background: none; box-shadow: none }
.sign-in-again[open] { display: grid; gap: 1rem }
.sign-in-again > .row { order: -1 }
.sign-in-again::backdrop { background: var(--background) }
fieldset[name=code] { display: contents }

@media print {
  :root { color-scheme: light }
  .shell > header { display: none }
}
