.riddle-heading { display: grid; gap: .25rem; padding-bottom: .5rem }
.riddle-heading h1 { font-size: clamp(1.6rem, 4vw, 2.3rem); font-weight: 500; overflow-wrap: anywhere; white-space: pre-line }

/* On a phone the team comes between the clue and the answer. With more room, it's beside them. */
.room { display: grid; grid-template-columns: minmax(0, 1fr); gap: 1.35rem; align-items: start }
@media (min-width: 48rem) {
  .room { grid-template: auto 1fr / repeat(2, minmax(0, 1fr)) }
  .whom-to-call { grid-area: 1 / 2 / span 2 }
}

/* The envelope is a paper thing, so it keeps its colors in the dark. */
.envelope {
  position: relative;
  display: grid;
  grid-template-rows: 1fr auto;
  place-items: center;
  width: 100%;
  height: 17rem;
  padding: 0 1rem 1.75rem;
  overflow: hidden;
  border-radius: 10px;
  background: linear-gradient(#e4cfa6, #f0e0bf);
  box-shadow: var(--shadow);
  color: #4a1226;
  font: 500 1.35rem var(--font-heading);
}
.envelope::before {
  content: "";
  position: absolute;
  inset: 0 0 42%;
  background: #f7ebd2;
  clip-path: polygon(0 0, 100% 0, 50% 100%);
}
.seal {
  position: relative;
  display: grid;
  place-items: center;
  width: 4.5rem;
  height: 4.5rem;
  margin-top: 4.5rem;
  border-radius: 48% 52% 50% 47%;
  background: radial-gradient(circle at 35% 30%, #bb3b55, #7a2038);
  box-shadow: inset 0 0 0 5px #7a203880, 0 3px 6px #3b1d1050;
  color: #fdf1dc;
  transition: scale .2s;
}
.envelope:hover .seal { scale: 1.08 }

.letter {
  display: grid;
  gap: .5rem;
  padding: 2rem 1.75rem;
  border: 1px solid color-mix(in srgb, var(--gold) 60%, transparent);
  border-radius: 6px;
  background: color-mix(in srgb, var(--gold) 14%, var(--paper));
  box-shadow: var(--shadow);
}
.letter .question { font-style: italic }

.step-aside { place-self: start }

.tried > * { margin: 0 }

/* An empty status would leave a gap in the form. */
form > [role=status]:empty { position: absolute }

@media (prefers-reduced-motion: no-preference) {
  .letter { animation: unfold .5s ease-out }
}
@keyframes unfold { from { opacity: 0; translate: 0 1.5rem; rotate: -2deg } }
