.candles { display: flex; flex-wrap: wrap; gap: 2.4em 1em; justify-content: center; align-items: end; padding-top: 2.6em; font-size: clamp(10px, 2.6vw, 16px) }
.candles.many { font-size: clamp(6px, 1.5vw, 10px) }
.tally { font: 1.2rem var(--font-heading) }

.candle {
  position: relative;
  width: .85em;
  height: 3.4em;
  border-radius: .2em .2em .1em .1em;
  background: repeating-linear-gradient(-35deg, #fdf1dc 0 .45em, #e88c9a .45em .8em);
}
.candle:nth-child(3n) { height: 3.9em }
.candle:nth-child(3n + 1) { height: 3.6em }
.candle.draft { opacity: .3 }
.candle.in_play { opacity: .75 }

/* The wick, and then the flame. */
.candle::before, .candle::after { content: ""; position: absolute; bottom: 100%; left: 50%; translate: -50% }
.candle::before { width: .12em; height: .45em; background: #fdf1dc }
.candle.in_play::after { bottom: calc(100% + .3em); width: .35em; height: .35em; border-radius: 50%; background: #ffa24a; box-shadow: 0 0 .5em .15em #ff8a3c }
.candle.solved::after {
  bottom: calc(100% + .2em);
  width: .85em;
  height: 1.55em;
  border-radius: 50% 50% 45% 45% / 70% 70% 30% 30%;
  background: radial-gradient(at 50% 75%, #fff 10%, #ffd766 45%, #ff9a3c);
  box-shadow: 0 0 1.2em .35em #ffb84d90;
  transform-origin: bottom;
}

@media (prefers-reduced-motion: no-preference) {
  .candle.solved::after { animation: flicker 1.7s ease-in-out infinite alternate }
  .candle.solved:nth-child(2n)::after { animation-duration: 1.2s }
}
@keyframes flicker { from { rotate: -4deg } to { rotate: 4deg; scale: .94 1.08 } }
