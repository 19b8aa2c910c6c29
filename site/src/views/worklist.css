.worklist {
  grid-area: work;
  display: flex;
  flex-direction: column;
  contain: size;
  border-right: 1px solid var(--border);
}

.locator { display: block; flex: none; width: 100%; padding: 0; border-radius: 0; background: var(--night); cursor: zoom-in; }
.locator :global(canvas) { display: block; width: 100%; height: clamp(9rem, 14vw, 16rem); }

.piles { display: grid; flex: none; grid-template-columns: repeat(3, 1fr); gap: 0; }

.piles :global([role="tab"]) {
  flex-direction: column;
  gap: 0;
  height: auto;
  padding: 0.45rem 0;
  font-size: 0.8rem;
  line-height: 1.3;
}

.piles b { font-size: 1rem; }
.scroller { margin: 0; padding: 0; flex: 1; min-height: 0; overflow-y: auto; scrollbar-width: thin; }
ol { list-style: none; margin: 0; padding: 0.4rem 0.5rem; }
li { margin: 0; font-size: 0.85rem; }

.question {
  display: flex;
  align-items: center;
  gap: 0.5rem;
  width: 100%;
  height: 36px;
  padding: 0 0.5rem;
  border-radius: 0;
  font-size: inherit;
  background-image: linear-gradient(hsl(325 70% 62% / 0.55) 0 0);
  background-position: left bottom;
  background-repeat: no-repeat;
  transition: background-size 0.5s;
}

.question:hover { background-color: var(--card); }
.question[aria-current="true"] { background-color: var(--secondary); box-shadow: inset 2px 0 var(--first); }
.title { flex: 1; min-width: 0; overflow: hidden; text-overflow: ellipsis; white-space: nowrap; text-align: left; }
.moved { font-size: 0.75rem; color: var(--second); white-space: nowrap; }
.gain { color: var(--synapse); font-variant-numeric: tabular-nums; white-space: nowrap; }
.gain small { font-size: 0.75rem; font-weight: 400; color: inherit; }
