.button-row {
  display: flex;
  flex-wrap: wrap;
  align-items: center;
  min-height: 24px;

  .row-label { width: 96px }
  canvas { display: block; width: 24px; height: 24px }
  button { width: 24px; min-height: 0; padding: 0; border-radius: 50%; cursor: pointer }
  button:hover { scale: 1.4 }
  [aria-pressed="true"] { background: var(--highlighter); box-shadow: 0 0 0 3px #e0268c }
}

.keepsake { display: flex; flex-direction: column; gap: 6px; font-size: 16px; line-height: 1.3 }

/* The trail takes whatever height the village leaves it, and scrolls. */
.keepsake:has(.trail) { flex: 1 }
.trail { flex: 1 1 0px; min-height: 84px; margin: 0; padding-left: 28px; overflow-y: auto; font-size: 15px }
.trail li { margin: 0 0 3px }
.trail small { color: #655c6e; white-space: nowrap }

header {
  display: flex;
  align-items: center;
  gap: 8px;

  canvas { width: 44px; height: 44px }
  div { flex: 1 }
  h2 { font-size: 19px; -webkit-text-stroke: 0.4px }
  button { padding: 0 8px }
}
