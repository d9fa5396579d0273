:global(.halted) .kicker, :global(.halted) h2 { color: var(--destructive); }
h2 { font-size: clamp(1.6rem, 3.2vw, 2.25rem); line-height: 1.15; letter-spacing: -0.02em; outline: none; scroll-margin-top: 12rem; }
