.help { width: min(38rem, 92vw); max-width: none }
ol { display: grid; gap: 4px; padding-inline-start: 1.3rem }
.help :global(dl.shortcuts) { display: grid; grid-template-columns: repeat(auto-fit, minmax(14rem, 1fr)); gap: 0 28px }
