.matrix {
  display: table;
  width: 100%;
  table-layout: fixed;
  border-collapse: separate;
  border-spacing: 1px;
  font-size: clamp(8px, 2.6cqw, 12px);
  font-variant-numeric: tabular-nums;
}

th, td { padding: 0; border: 0; height: 4.7cqw; line-height: 1; vertical-align: middle; font-size: inherit; }
td { text-align: center; border-radius: 2px; color: white; transition: background-color 0.8s; }
th { font-weight: 500; color: var(--muted-foreground); }
tbody th { text-align: right; padding-right: 0.4em; }
thead th { vertical-align: bottom; text-align: center; padding-bottom: 0.3em; }
thead th span { writing-mode: vertical-rl; rotate: 180deg; }
thead .loose { width: 3.1em; }
.corner { width: 3.8em; line-height: 1.4; text-align: right; padding-right: 0.4em; vertical-align: bottom; }
.corner, td.loose { color: var(--muted-foreground); }
.hot { color: var(--night); font-weight: 500; letter-spacing: -0.04em; }
.changing { box-shadow: inset 0 0 0 1.5px var(--second); }
abbr { text-decoration: none; }
tbody tr:last-child td { font-size: 0.85em; letter-spacing: -0.03em; }
.inspected, td:has(button:hover) { box-shadow: 0 0 0 1.5px white; }

td button {
  display: block;
  width: 100%;
  height: 4.7cqw;
  min-height: 0;
  padding: 0;
  font: inherit;
  letter-spacing: inherit;
  color: inherit;
  text-align: center;
  cursor: pointer;
}
