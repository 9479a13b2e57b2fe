.bar, label { display: flex; align-items: center; gap: 8px }
input { width: 4.6rem }
.hint { margin: 0; line-height: 2.2rem; color: var(--muted-foreground); font-size: 0.85rem }
