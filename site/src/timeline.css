.line { display: grid; grid-template-columns: var(--label-width, 15rem) minmax(0, 1fr); width: 100% }
.label { display: grid; align-content: center; min-width: 0; padding: .35rem .75rem .35rem 1rem; line-height: 1.3 }
.track { position: relative; min-height: 1.9rem }
.track > *, .overlap { position: absolute; top: 0; bottom: 0 }

.month {
  overflow: hidden;
  color: var(--muted-foreground);
  font-size: .8rem;
  line-height: 1.9rem;
  text-align: center;
  text-transform: capitalize;
}

.gridline { border-left: 1px solid color-mix(in oklab, var(--border) 70%, transparent) }
.today { border-left: 2px solid var(--tile-blue) }
.bar { height: 1.15rem; min-width: 4px; margin-block: auto }
.overlap { min-width: 2px; background: var(--clay) }

.dates {
  position: absolute;
  top: 50%;
  translate: 0 -50%;
  padding-inline: .4rem;
  color: var(--muted-foreground);
  font-size: .78rem;
  white-space: nowrap;
}

.after { left: 100% }
.before { right: 100% }
.inside { left: .3rem; border-radius: 1rem; background: var(--card); line-height: 1.1 }

/* Where there's no room for both, each bar goes under its label. */
@container (width < 40rem) {
  .line { grid-template-columns: minmax(0, 1fr) }
  .label { padding-inline: .75rem }
  .months .label { display: none }
  .month { font-size: .62rem; letter-spacing: -.02em }
}
