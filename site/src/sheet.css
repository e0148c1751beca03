.view { margin: 0; padding: 0.9rem 0 0; }

@media print {
  .views { display: none; }
}
