.prediction {
  justify-content: end;
  width: 100%;
  color: var(--muted-foreground);
  font-variant-numeric: tabular-nums;
}

.flagged { background: var(--flag-wash); color: var(--flag); font-weight: 600 }
