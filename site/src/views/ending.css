/* On Friday, the night's ending makes way for the week's. */
[role=status]:has(~ :global(#epilogue)) h2 { font-size: 1.6rem }
