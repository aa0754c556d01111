.strip {
  clear: both;
  display: flex;
  flex-wrap: wrap;
  justify-content: center;
  gap: 12px;
  align-content: center;
  min-height: 385px;
  margin: 8px 0;
  perspective: 1200px;
}

figure {
  flex: 1 1 210px;
  max-width: 300px;
  margin: 0;
  border: 4px solid var(--ink);
  border-radius: 5px;
  background: #fff3b0;
  rotate: 0.5deg;
  transform-origin: left;
  animation: unfold 320ms ease-out backwards;

  &:nth-child(odd) { rotate: -0.5deg }
}

canvas { display: block; width: 100%; height: auto; border-bottom: 3px solid var(--ink) }
figcaption { margin: 0; padding: 8px 10px; color: var(--ink); font-size: 17px; line-height: 1.3 }

@keyframes unfold { from { transform: rotateY(90deg); opacity: 0 } }
@media (prefers-reduced-motion: reduce) { figure { animation: none } }

footer { display: flex; flex-wrap: nowrap; align-items: center; gap: 10px; margin: 0 }
.hint { text-align: center }

.chart {
  flex: 1;
  min-width: 0;
  max-height: 120px;

  line { stroke-width: 6; stroke-linecap: round }
  g { cursor: pointer }
  circle { fill: var(--paper); stroke: var(--ink); stroke-width: 3 }
  text { fill: var(--ink); font-size: 15px; text-anchor: middle }
  .chosen circle { fill: var(--highlighter); stroke-width: 5 }
  .pips circle { fill: #ef4136 }
}

@media (width < 700px) {
  footer { flex-wrap: wrap; justify-content: space-between }
  .chart { flex-basis: 100%; order: 1 }
}
