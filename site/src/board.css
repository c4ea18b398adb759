.board {
  --row: 5.25rem;
  --letter: 0.86rem;
  display: flex;
  flex: none;
  flex-wrap: wrap;
  align-content: start;
  height: calc(3 * var(--row));
  margin: 0;
  padding: 0 1.1rem;
  overflow: hidden auto;
  list-style: none;
  border-radius: 12px;
  box-shadow: 0 0 0 3px #7b5634, 0 10px 24px #0007;
  scroll-snap-type: y proximity;

  /* Each row ends in a wooden rail. */
  background: linear-gradient(#24180f, #38271a 40%, #3d2b1c 86%, #c4935c 86%, #9b6d40 90%, #7b5634)
    0 0 / 100% var(--row) local;
}

.place {
  position: relative;
  display: grid;
  grid-template: 36% 50% / 100%;
  width: calc(var(--letters) * var(--letter) + 1.4rem);
  height: var(--row);
  margin: 0;
  padding: 0 1px;
  scroll-margin-bottom: var(--row);
  scroll-snap-align: start;
}

.digit {
  place-self: center;
  color: #cdb694;
  font: 1.1rem/1 var(--font-heading);
  font-variant-numeric: lining-nums;
}

.current .digit { color: var(--brass); font-size: 1.5rem; font-weight: bold }

.block, .socket {
  display: grid;
  place-content: center;
  min-width: 0;
  min-height: 0;
  padding: 0;
  font: bold calc(var(--letter) * 1.22) / 1 var(--font-heading);
  text-transform: uppercase;
}

.block { z-index: 1; animation: var(--slide, none), var(--jolt, none) }
.struck { --jolt: jolt 0.18s 0.21s }
.arriving { --slide: slide-in 0.36s var(--delay) backwards }

.current .block { translate: 0 -3px; outline: 2px solid #fff }

/* A full stop is a brass peg in the rail. */
.stop {
  position: absolute;
  z-index: 2;
  inset: auto -0.4rem 9% auto;
  width: 0.8rem;
  height: 0.8rem;
  border-radius: 50%;
  background: radial-gradient(circle at 35% 30%, #fff, var(--brass) 45%, #9a6a1c);
  box-shadow: 0 0 0 2px #24180f;
  font-size: 0;
}

/* A socket has a dot for each letter that it needs. */
.socket {
  --dot: #cdb69455;
  padding: 0 calc(0.7rem - 2px);
  border: 1px dashed #cdb69438;
  border-radius: 6px;
  background: radial-gradient(circle, var(--dot) 2px, transparent 2.8px) 0 / var(--letter) content-box;
}

.current .socket {
  --dot: var(--brass);
  border: 1px solid var(--brass);
  box-shadow: 0 0 14px #f2c46d66, inset 0 0 10px #f2c46d33;
}

.socket:has(.foreseen) { background: none }
.foreseen { color: var(--paint); font-weight: normal }

.stuck .digit { color: var(--alarm) }
.stuck .socket { --dot: var(--alarm); border: 1px solid var(--alarm) }

.barrier {
  position: absolute;
  z-index: 2;
  inset: 26% -0.3rem auto auto;
  display: grid;
  padding: 2px;
  border-radius: 50%;
  background: #d33d26;
  color: #fff;
  font-size: 0.8rem;
}

.guessed {
  position: absolute;
  z-index: 2;
  inset: 25% auto auto 0.35rem;
  display: grid;
  border-radius: 50%;
  background: #fbf1dc;
  color: var(--ink);
  font-size: 0.85rem;
  pointer-events: none;
}

@keyframes slide-in {
  0% { translate: 16rem; opacity: 0; animation-timing-function: ease-in }
  15% { opacity: 1 }
  60% { translate: 0; animation-timing-function: ease-out }
  78% { translate: 5px }
}

@keyframes jolt {
  35% { translate: -3px; rotate: -1.5deg }
}

/* In one column, the poem stays in sight while the tray is scrolled. */
@media (width < 62rem) and (height >= 34rem) {
  .board { position: sticky; z-index: 3; top: 3px }
}

@media (width < 40rem), (height < 44rem) {
  .board { --row: 4rem; --letter: 0.68rem; padding: 0 0.6rem }
  .current .digit { font-size: 1.25rem }
}
