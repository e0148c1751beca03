.choices { display: flex; flex-wrap: wrap; gap: 0.5rem 1rem; align-items: center; justify-content: space-between; }
.view { margin: 0; padding: 0.9rem 0 0; }

@media print {
  .choices { display: none; }
}
