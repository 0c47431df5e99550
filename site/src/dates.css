.date-leaf {
  flex: none;
  display: grid;
  width: 3rem;
  overflow: hidden;
  border: 1px solid var(--border);
  border-radius: 8px;
  background: var(--card);
  text-align: center;
}
.date-leaf span {
  background: var(--primary);
  color: var(--primary-foreground);
  font-size: .68rem;
  font-weight: 600;
  letter-spacing: .05em;
  text-transform: uppercase;
}
.date-leaf b { font: 600 1.25rem/1.5 var(--font-heading) }
