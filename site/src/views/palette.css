.palette-tools { display: flex; flex-direction: column; gap: 4px; padding: 5px }

button {
  display: grid;
  justify-items: center;
  gap: 4px;
  width: auto;
  padding: 11px 0 9px;
  border-radius: 9px;
  font-size: 0.75rem;
  font-weight: 600;
}

button :global(svg) { width: 20px; height: 20px }
button:hover { background: var(--muted) }
button[aria-pressed="true"] { background: var(--foreground); color: var(--background) }

@media (max-width: 700px) {
  .palette-tools { flex-direction: row }
  button { flex: auto; gap: 2px; padding: 6px 0 4px }
}
