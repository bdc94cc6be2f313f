@import "stet/look";

@palette { color: #1f5fae; gray: cool }

:root {
  --radius: 10px;
  --night: #0f2038;
  --plow-orange: #ff8a1f;
  --page: light-dark(#edf2f8, #0a111c);
  --card: light-dark(white, #141e2e);
  --good: light-dark(#13703f, #63d396);
  --caution: light-dark(#9a5300, #ffbd59);
  --bad: light-dark(#bd2222, #ff8b84);
  --page-width: 88rem;
  --gutter: max(clamp(0.75rem, 2vw, 1.5rem), (100% - var(--page-width)) / 2);
}

body { background: var(--page) }

@media screen {
  body { min-height: 100dvh }
}

/* Whatever has a route's status gives its color to the parts inside it. */
[data-status="on_target"] { --status: var(--good) }
[data-status="late"] { --status: var(--caution) }
[data-status="uncovered"] { --status: var(--bad) }

.panel {
  --background: var(--card);
  padding: 1rem;
  border: 1px solid var(--border);
  border-radius: 14px;
  background: var(--card);
}

aside .panel > header { display: flex; align-items: center; justify-content: space-between }
aside .panel h2 { margin: 0; font-size: 1rem }

@media print {
  :root { color-scheme: light }
  body { background: none }
  .screen-only, input[type="range"] { display: none !important }
}
