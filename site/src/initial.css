/* The first breed's is a solid disc, and the second's an open square. */
.initial {
  display: inline-grid;
  flex: none;
  place-items: center;
  width: 1.35em;
  height: 1.35em;
  border: 1px solid var(--ink);
  border-radius: 3px;
  background: #fffdf7;
  color: var(--ink);
  font: normal 700 var(--initial-size, 0.8rem)/1 var(--font-sans);
}

.first { border-color: #fffdf7; border-radius: 50%; background: var(--ink); color: #fffdf7 }
