@import "stet/look";

@palette { color: #e0a458; gray: warm }

html, body { height: 100%; overflow: hidden; background: #0c0908; }
canvas { position: fixed; inset: 0; width: 100%; height: 100%; touch-action: none; cursor: pointer; }
main > [role=alert] { position: fixed; inset: 45% 1rem auto; text-align: center; }

main > footer {
  position: fixed;
  inset: auto 0 0;
  padding: 0 0.75rem 0.75rem;
  background: linear-gradient(transparent, #0c0908cc 60%);
}

.controls { display: flex; flex-wrap: wrap; align-items: center; justify-content: center; gap: 0.5rem 1.25rem; }
.controls label { display: flex; align-items: center; gap: 0.5rem; }
.controls .marking { display: flex; gap: 0.25rem; }
.controls input[type=range] { width: 7rem; }
.controls .reading { min-width: 2.2em; color: var(--muted-foreground); font-variant-numeric: tabular-nums; }

.status-line { margin: 0 0 0.6rem; text-align: center; color: var(--muted-foreground); font-size: 0.875rem; font-variant-numeric: tabular-nums; }
.status-line b { color: var(--foreground); font-weight: 500; }
.controls select { width: auto; }
dialog h2 { outline: none; }

/* The line has room to wrap on a phone, so that the frame doesn't move when its words change. */
@media (max-width: 600px) { .status-line { min-height: 2lh; } }
@media (max-width: 340px) { .status-line { font-size: 0.8125rem; } }
