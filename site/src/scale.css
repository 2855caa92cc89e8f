.track {
  position: relative;
  height: var(--track-height, .875rem);
  border-radius: 3px;
  background: linear-gradient(to left, var(--border) 1px, transparent 1px) 0 0 / 25% 100%, var(--muted);
  print-color-adjust: exact;
}

.span {
  position: absolute;
  inset-block: 0;
  min-width: 3px;
  border-radius: 3px;
  background: var(--span-color, var(--primary));
}

.marker { position: absolute; inset-block: -.25rem; width: 2px; margin-left: -1px; background: var(--foreground) }

.axis { position: relative; height: 1.1rem; color: var(--muted-foreground); font-size: .75rem }
.axis span { position: absolute; translate: -50%; white-space: nowrap }
.axis span:first-child { translate: 0 }
.axis span:last-child { translate: -100% }

@media (prefers-reduced-motion: no-preference) {
  .span, .marker { transition: left .35s, width .35s }
}
