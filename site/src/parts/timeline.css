.hours { position: relative; height: 1.2rem; color: var(--muted-foreground); font-size: 0.72rem; }

span { position: absolute; translate: -50%; font-variant-numeric: tabular-nums; white-space: nowrap; }
