small { display: block; font-size: 12px; line-height: 1.1; color: #bdb29d }

@media (max-width: 360px) {
  .ledger { padding-inline: 6px }
}
