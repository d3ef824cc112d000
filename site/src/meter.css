.gauge { display: grid; gap: 0.2rem }
.gauge p { margin: 0 }
.figures { font-size: 0.875rem; font-variant-numeric: tabular-nums }
.outlook { font-weight: 600 }

.blocks { display: flex; gap: 3px; margin-bottom: 0.2rem }
.block {
  flex: 1 1 0;
  min-width: 4px;
  height: 1.6rem;
  border: 2px solid transparent;
  border-radius: 7px 5px 8px 5px;
  print-color-adjust: exact;
}
.block.here { background: var(--safe); border-color: var(--safe) }
.block.backed {
  background: color-mix(in srgb, var(--safe) 30%, var(--card));
  border-color: var(--safe);
}
.block.at_risk {
  background: repeating-linear-gradient(135deg, #f0b53c 0 5px, transparent 5px 9px);
  border-color: var(--covered);
}
.block.missing { border: 2px dashed color-mix(in srgb, var(--short) 60%, transparent) }

.key { display: flex; flex-wrap: wrap; gap: 0.3rem 1.1rem; padding: 0; font-size: 0.85rem }
.key li { display: flex; align-items: center; gap: 0.4rem; margin: 0 }
.key .block { flex: none; width: 1.2rem; height: 1rem; border-radius: 4px }

.stamp {
  display: inline-flex;
  flex: none;
  align-items: center;
  gap: 0.3rem;
  padding: 0.1rem 0.5rem;
  border: 2px solid;
  border-radius: 6px;
  color: var(--tone);
  font-size: 0.78rem;
  font-weight: 800;
  letter-spacing: 0.06em;
  text-transform: uppercase;
  rotate: -3deg;
}
