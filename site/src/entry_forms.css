@media (min-width: 46rem) {
  .new-entry { display: grid; grid-template-columns: 1fr 1fr auto; align-items: start; max-width: none }
  .new-entry > button { margin-top: 1.8rem }
  .new-entry :global(.form-error) { grid-column: 1 / -1 }
}
@media print { .new-entry { display: none } }
