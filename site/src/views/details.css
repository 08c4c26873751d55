.details { display: grid; grid-template-columns: minmax(0, 1fr); align-content: start; gap: 1rem; min-height: 30rem; margin: 0; padding: 0; }
.delay-notice { display: flex; flex-wrap: wrap; align-items: center; gap: 0.5rem; }
.delay-notice button { margin-left: auto; }
