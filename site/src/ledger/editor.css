.editor { width: 42rem; max-width: calc(100vw - 1.5rem); }

form { gap: 0.75rem; }

h2, h3, p { margin: 0; }
h3 { margin-top: 0.5rem; }

.fields { display: grid; grid-template-columns: repeat(auto-fit, minmax(10rem, 1fr)); gap: 0.75rem; }
