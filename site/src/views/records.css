/* The tables paint their rows with --background. A least height stops the page from jumping when a
   short table takes the place of a long one. */
#records { --background: var(--card); min-height: 42rem }
#records :global([role=tablist]) { overflow-x: auto }
