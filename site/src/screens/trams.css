header select { width: auto; max-width: 100%; }

.following { max-width: none; }

.scroller { overflow-x: auto; }

.chart {
  display: grid;
  grid-template-columns: auto minmax(0, 1fr);
  gap: 0 1rem;
  align-items: end;
  min-width: 48rem;
  padding: 0 1rem 0.25rem 0;
}

.chart > b { line-height: 1.25rem; }

.lane { position: relative; height: 2.9rem; }

.run {
  position: absolute;
  bottom: 0;
  height: 1.25rem;
  min-width: 2px;
  min-height: 0;
  padding: 0;
  overflow: hidden;
  justify-content: center;
  border-radius: 4px;
  background: var(--line);
  color: white;
  font-size: 0.7rem;
  font-weight: 700;
  text-align: center;
  transition: opacity 0.3s;
}

.ridden, .run[aria-pressed="true"] { outline: 2px solid var(--foreground); outline-offset: 1px; }

.find { position: absolute; bottom: 1.3rem; translate: -50%; }
.find > * { display: flex; transition: opacity 0.3s; }

.find:has(a) { z-index: 1; }
.find a { padding: 3px; border: 2px solid var(--found); border-radius: 50%; background: var(--manila); }

.is-following :is(.run:not(.ridden), .find > span) { opacity: 0.25; }

/* A run's stops, drawn as the strip map above a tram's door. */
.stops {
  position: sticky;
  bottom: 0;
  z-index: 2;
  display: flex;
  padding: 1rem 0 0.5rem;
  overflow-x: auto;
  background: var(--card);
  list-style: none;
}

.stops li {
  position: relative;
  display: grid;
  flex: 1 0 7rem;
  align-content: start;
  margin: 0;
  padding-top: 0.7rem;
  border-top: 4px solid var(--line);
  font-size: 0.85rem;
}

.stops li:last-child { border-color: transparent; }

.stops li::before {
  content: "";
  position: absolute;
  top: -9px;
  width: 14px;
  height: 14px;
  box-sizing: border-box;
  border: 3px solid var(--line);
  border-radius: 50%;
  background: var(--card);
}
