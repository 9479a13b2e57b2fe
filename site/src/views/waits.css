.waits { display: grid; grid-template-columns: repeat(auto-fill, minmax(min(18rem, 100%), 1fr)); align-items: start; gap: 8px; margin-top: 10px }
.waits:empty { display: none }

.push-wait { display: grid; grid-template-columns: minmax(0, 1fr) auto; align-items: center; gap: 2px 8px; padding: 6px 6px 6px 10px; border: 1px solid var(--border); border-radius: var(--radius); font-size: 0.85rem }
p { margin: 0 }
small { display: block; color: var(--muted-foreground); font-size: 0.75rem }
.overtaken { grid-column: 1 / -1 }

label { display: flex; align-items: center; gap: 6px; font-size: 0.8rem; white-space: nowrap }
input { width: 4.2rem }
input:invalid { border-color: var(--alarm) }
