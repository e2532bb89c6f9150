/* The saving is level with the figure, so that it doesn't push the tabs down as it appears. */
div:has(> .saving) { display: grid; grid-template-columns: auto minmax(0, 1fr); column-gap: 0.6rem }
div:has(> .saving) > :is(dt, dd:nth-of-type(2)) { grid-column: 1 / -1 }

.saving {
  grid-area: 2 / 2;
  align-self: center;
  max-width: 6.5rem;
  margin: 0;
  line-height: 1.15;
  font-weight: 600;
}
