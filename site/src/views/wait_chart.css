.row { --gap: 0.4rem; }
select { width: auto; max-width: 14rem; }

.plot {
  position: relative;
  height: 10rem;
  margin: 1.5rem 0.25rem 1.1rem 2.6rem;
  font-size: 0.72rem;
  color: var(--muted-foreground);
  white-space: nowrap;
  print-color-adjust: exact;
}

.plot > *, .plot span { position: absolute; }
svg, input { inset: 0; width: 100%; height: 100%; }

.level, .target { left: 0; right: 0; border-top: 1px solid color-mix(in srgb, var(--border) 60%, transparent); }
.level span { right: 100%; padding-right: 0.5rem; translate: 0 -50%; }
.target { border-top: 1px dashed var(--late); }

.tick { top: 0; bottom: -0.2rem; border-left: 1px solid color-mix(in srgb, var(--border) 60%, transparent); }
.tick span { top: 100%; translate: -50%; }

.band { top: 0; bottom: 0; min-width: 2px; container-type: inline-size; }
.band span { z-index: 1; top: 0.15rem; left: 0; width: 100%; padding: 0 0.2rem; overflow: hidden; white-space: normal; line-height: 1.15; text-overflow: ellipsis; text-align: center; color: var(--foreground); }
@container (max-width: 2.5rem) { .band span { display: none; } }

path { vector-effect: non-scaling-stroke; stroke-linejoin: round; fill: none; }
.area { fill: color-mix(in srgb, var(--primary-text) 14%, transparent); }
.line { stroke: var(--primary-text); stroke-width: 1.75; }
.late { fill: color-mix(in srgb, var(--late) 30%, transparent); stroke: var(--late); stroke-width: 1.75; }
.hope { stroke: var(--free); stroke-width: 1.75; stroke-dasharray: 4 3; }

.cursor { top: 0; bottom: 0; border-left: 1.5px solid var(--foreground); }
.dot { width: 10px; height: 10px; border: 2px solid var(--card); border-radius: 50%; background: var(--foreground); translate: -58% 50%; box-sizing: content-box; }
.reading { bottom: calc(100% + 0.3rem); padding: 0.05rem 0.45rem; border-radius: 4px; background: var(--foreground); color: var(--card); font-size: 0.78rem; font-weight: 600; }

/* The slider's thumb has almost no width, so that its ends are the chart's. */
input { z-index: 2; min-height: 0; margin: 0; padding: 0; opacity: 0; appearance: none; cursor: ew-resize; touch-action: pan-y; }
input::-webkit-slider-thumb { appearance: none; width: 1px; height: 10rem; border: 0; }
input::-moz-range-thumb { width: 1px; height: 10rem; border: 0; }
.plot:has(input:focus-visible) .reading { outline: 2px solid var(--ring); outline-offset: 2px; }

.sample { width: 1.1rem; border-top: 2px solid var(--primary-text); }
.sample.is-late { border-color: var(--late); }
.sample.is-hope { border-top: 2px dashed var(--free); }

@media (max-width: 40rem) {
  .plot { margin-right: 0.8rem; }
  .tick:nth-child(even) span { display: none; }
}
