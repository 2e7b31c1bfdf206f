@media (max-width: 360px) {
  .ledger { padding-inline: 6px }
}
