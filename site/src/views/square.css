#square {
  grid-area: square;
  position: relative;
  display: grid;
  grid-template-columns: repeat(5, minmax(0, 1fr));
  overflow: hidden;
  border: 3px solid var(--gilt);
  border-radius: 6px;
  background-color: var(--sky);
  box-shadow: 0 4px 14px #0007;
  transition: background-color 1s;
}

.in-spring { --sky: #c5e0e4; --foliage: #efcdd3; --ground: #d3c9a0 }
.in-summer { --sky: #a9d6ec; --foliage: #a5c78b; --ground: #dfca96 }
.in-autumn { --sky: #efd3a6; --foliage: #e2a563; --ground: #cdb287 }
.in-winter { --sky: #aab9d0; --foliage: #eef3f8; --ground: #fbfdff }

.plot {
  position: relative;
  display: flex;
  flex-direction: column;
  align-items: stretch;
  gap: 0;
  padding: calc(2.1rem + 3px) 0 0;  /* Room for a tag, above the roof. */
  border-radius: 0;
  background: linear-gradient(transparent, #fff8e6cc 70%);
}

.plot:hover { background-color: #fff6 }
.plot:focus-visible { outline: 3px solid var(--primary); outline-offset: -3px; z-index: 1 }
.plot > svg { display: block; width: 100%; height: auto }

.plate {
  display: flex;
  flex: 1;
  flex-wrap: wrap;
  align-content: start;
  align-items: baseline;
  justify-content: space-between;
  padding: 4px 10px 6px;
  border-top: 1px solid var(--ink);
  border-right: 1px solid var(--rule);
  background: var(--paper);
  line-height: 1.25;
  text-align: start;
  white-space: normal;
}

.plate small { width: 100%; color: var(--faded-ink); font-size: 0.85rem }
.plate .awaited { color: #27548f; font-style: italic }
.plate .owed { color: var(--bad); font-weight: bold }
.plate .ready { color: var(--good); font-weight: bold }
.plate:has(.ready) { background: #ffe9a3 }
.credit { font-size: 0.85rem }

.verdict {
  position: absolute;
  top: 3px;
  align-self: center;
  display: grid;
  overflow: hidden;
  line-height: 1.05rem;
  box-shadow: 0 1px 3px #0005;
}

.verdict span { padding: 0 8px }
.verdict .value { color: var(--ink); background: var(--paper) }

@media (width < 640px) {
  #square { grid-template-columns: repeat(2, minmax(0, 1fr)) }
}
