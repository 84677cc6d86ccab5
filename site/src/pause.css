.market { margin-block: 12px; font-size: 14px; }

@media (width < 400px) or (height < 340px) {
  .market { margin-block: 8px; font-size: 12px; }
}
