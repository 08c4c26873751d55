.sky {
  position: relative;
  height: 3.75rem;
  overflow: hidden;
  border-radius: 0.5rem 0.5rem 0 0;
  background:
    radial-gradient(circle at var(--sunset) 100%, #ffd98acc, transparent 5rem),
    linear-gradient(90deg, #c4e1f2 var(--afternoon), #f9dfa8 var(--golden), #ee9472 var(--sunset), #74558c var(--dusk), #232447 var(--night));
}

svg { position: absolute; inset: 0; width: 100%; height: 100%; }

path {
  fill: none;
  stroke: #fff;
  stroke-width: 2;
  stroke-dasharray: 0.1 7;
  stroke-linecap: round;
  vector-effect: non-scaling-stroke;
}

.sun {
  position: absolute;
  left: var(--sunset);
  bottom: 0;
  width: 2.25rem;
  height: 2.25rem;
  border-radius: 50%;
  background: #fff3cf;
  box-shadow: 0 0 1rem #fff0b8;
  translate: -50% 50%;
}

.sunset-time {
  position: absolute;
  left: min(var(--sunset), 100% - 4rem);
  top: 0.5rem;
  padding: 0.1rem 0.5rem;
  border-radius: 1rem;
  background: #2b1c33b0;
  color: #fff;
  font-size: 0.75rem;
  font-weight: 600;
  white-space: nowrap;
  translate: -50%;
}

.hours { position: relative; height: 1.5rem; }

.hours span {
  position: absolute;
  top: 0.2rem;
  color: var(--muted-foreground);
  font-size: 0.75rem;
  white-space: nowrap;
  translate: -50%;
}

/* A long day or a narrow screen has room to name only every other hour. */
.is-long .is-odd { display: none; }
@container (max-width: 34rem) { .is-odd { display: none; } }

.backdrop {
  position: absolute;
  inset: 0 0 0 var(--label-width);
  overflow: hidden;
  pointer-events: none;
}

.backdrop i { position: absolute; top: 0; bottom: 0; }
.hour-line { border-left: 1px solid color-mix(in srgb, var(--border) 60%, transparent); }
.golden { background: linear-gradient(90deg, transparent, #f5b94a30); }
.night { right: 0; border-left: 1px solid #e08a5c; background: light-dark(#35357012, #00001c50); }
