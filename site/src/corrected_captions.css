.corrected :global(.wrap) { overflow-wrap: anywhere }
