.timeline {
  display: grid;
  grid-template-columns: fit-content(11rem) minmax(0, 1fr);
  align-items: center;
  gap: 0.6rem 0.9rem;
  print-color-adjust: exact;
}

.name { font: 600 0.82rem var(--font-code); overflow: hidden; white-space: nowrap; text-overflow: ellipsis; }

.axis { grid-column: 2; position: relative; height: 1.1rem; margin-bottom: -0.3rem; overflow: hidden; }

.axis span {
  position: absolute;
  padding-left: 0.25rem;
  border-left: 1px solid var(--input);
  font-size: 0.72rem;
  color: var(--muted-foreground);
  white-space: nowrap;
}

.track { position: relative; height: 1.7rem; border-radius: 3px; }
.track.other { height: 1.1rem; box-shadow: inset 0 0 0 1px var(--border); }
.track > div { position: absolute; top: 0; bottom: 0; }
.track > .booked { min-width: 2px; }
.window { opacity: 0.6; }
.track > .waiting { bottom: 50%; border-bottom: 2px dotted var(--primary-text); }
.track > .working, .track > .undoing { top: -0.2rem; bottom: -0.2rem; min-width: 2px; }

@media (max-width: 40rem) {
  .timeline { grid-template-columns: minmax(0, 1fr); gap: 0.35rem; }
  .axis { grid-column: 1; margin: 0; }
  .axis span:not(:nth-child(1), :nth-child(5)) { display: none; }
}
