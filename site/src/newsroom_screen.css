form :global([role=combobox]) { width: 100% }
