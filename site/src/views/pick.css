.condition { font-weight: 600; outline: none; }
.picks { display: grid; grid-template-columns: repeat(auto-fill, minmax(4.75rem, 1fr)); gap: 0.5rem; }
