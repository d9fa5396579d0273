.breaches { margin: 0; padding-inline-start: 1.25rem; font-size: 1.0625rem; font-weight: 600; }
