.cards { display: grid; grid-template-columns: minmax(0, 1fr); gap: 8px; container-type: inline-size; }
