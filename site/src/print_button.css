.printing { display: grid; gap: .75rem; justify-items: center }
.printing p { margin-block: 0 }

@media print {
  .printing { display: none }
}
