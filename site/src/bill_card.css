.bill { --level: var(--fed) }
.bill.over { --level: var(--destructive) }
.bill :global(button) { width: 100% }

.total { color: var(--muted-foreground) }
.total b { color: var(--foreground); font: 700 2.1rem var(--font-heading) }
.gauge { height: 0.5rem; border-radius: 1rem; background: var(--border); overflow: hidden }
.gauge div { height: 100%; background: var(--level); transition: width 0.3s }
.margin { color: var(--level); font-weight: 600 }

dl { display: grid; grid-template-columns: 1fr auto; gap: 0.3rem 0; margin: 0 }
dt, dd { margin: 0; font-size: inherit }
dd { text-align: end; font-variant-numeric: tabular-nums }

.mine { padding: 0.9rem 1rem; border-radius: var(--radius); background: var(--tint) }
.mine .total b { font-size: 1.6rem }
