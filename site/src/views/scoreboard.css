section { align-content: start }
section :global(:is(div, table, tr, th, td)) { background: none }
strong { color: var(--method); white-space: nowrap }
.remark { margin: 0; font-size: 0.9rem }
