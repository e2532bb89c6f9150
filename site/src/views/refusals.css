ul { margin: 0.25rem 0 0; overflow-wrap: anywhere }

/* A printer may leave out the background. */
@media print {
  .alert { border: 2px solid }
}
