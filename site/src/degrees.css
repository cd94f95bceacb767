.way { position: relative }
.way :global(svg) { display: inline; width: 1.05em; height: 1.05em; vertical-align: -0.17em; stroke-width: 2.5 }
