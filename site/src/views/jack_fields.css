.jacks { display: grid; grid-template-columns: repeat(auto-fit, minmax(6.25rem, 1fr)); }
.jacks :global(input) { min-height: 2.75rem; font-size: 1.125rem; font-weight: 600; }
