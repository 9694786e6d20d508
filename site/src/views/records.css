/* This matches the tables' own background. A least height stops the page from jumping when a
   short table takes the place of a long one. */
#records { background: var(--background); min-height: 42rem }
#records :global([role=tablist]) { overflow-x: auto }
