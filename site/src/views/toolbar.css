.tools { display: flex }
.tools > :global(button) { color: white }
