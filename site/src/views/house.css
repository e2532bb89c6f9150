.scene {
  --trim: #fbf8ee;
  margin: 0;
  padding: 1.5rem 5% 0;
  border-bottom: 0.9rem solid light-dark(#5fa463, #24452f);
  border-radius: 1rem;
  background:
    radial-gradient(circle at 94% 2.2rem, light-dark(#ffe28a, #e8ecdc) 1.2rem, transparent 1.25rem),
    linear-gradient(to top, light-dark(#2fb3c0, #134b5c) 28%, transparent 28%),
    linear-gradient(light-dark(#a5dcec, #101e35), light-dark(#f1f9f3, #27455c));
}

/* Corrugated iron. */
.roof {
  height: clamp(1.75rem, 4vw, 3.25rem);
  margin-inline: -2.5%;
  border-bottom: 5px solid var(--trim);
  background: repeating-linear-gradient(90deg, #c9503c 0 9px, #b03f2f 9px 12px);
  clip-path: polygon(11% 0, 89% 0, 100% calc(100% - 5px), 100% 100%, 0 100%, 0 calc(100% - 5px));
}

/* Painted boards, with gingerbread trim under the eaves. */
.wall {
  display: flex;
  flex-wrap: wrap;
  align-items: start;
  justify-content: space-evenly;
  gap: 1rem 1.5%;
  min-height: min(5.5rem, 16vw);
  padding: 1.6rem 1% 0;
  border-inline: 5px solid var(--trim);
  background:
    radial-gradient(circle at 50% 0, var(--trim) 8px, transparent 8.5px) 0 0 / 17px 10px repeat-x,
    repeating-linear-gradient(transparent 0 13px, #0001 13px 14px),
    light-dark(#7fd0c2, #33756f);
}

svg {
  margin-bottom: 3%;
  filter: drop-shadow(0 2px 1px #0004);
}

svg.door {
  align-self: end;
  margin-bottom: 0;
}

.heads {
  stroke: #54402a;
  stroke-linecap: round;
}

.more {
  font-size: 0.8rem;
  font-weight: 600;
}

@media print {
  .scene { display: none }
}
